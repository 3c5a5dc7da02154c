// Recognizes postal codes by their shapes, such as "@# #@@".

import unicode
import ./words { Word }

// The groups are the shape's characters between its spaces.
pub type Shape { groups: List<List<Char>> }

// Returns none for a shape with no # or @, which is a mistake such as "99999".
pub fn Shape.parse(text: Str) -> Shape? {
  if not (text.has('#') or text.has('@')) { return none }
  Shape { groups: words.split(text).map(word => word.key.char_list()) }
}

fn stands_for(symbol: Char, c: Char) -> Bool {
  match symbol {
    '#' => unicode.is_digit(c)
    '@' => c is 'a'..='z'
    else => c == symbol
  }
}

// If `pasted` begins with a code of this shape, returns how many words it takes. People often leave
// out a code's spaces, so those are optional, and so are spaces around its hyphen.
pub fn Shape.match_at_start(self, pasted: [Word]) -> Size? {
  var used: Size = 0, rest: Str = "", is_spread = false
  for group in @groups {
    for at, symbol in group {
      if rest.is_empty() {
        if at > 0 {
          if symbol != '-' and group[at - 1] != '-' { return none }
          is_spread = true
        }

        word = try pasted.get(used)
        if used > 0 and word.gap != :space { return none }
        if symbol == '-' and word.separator is :kept(:dash(_)) { continue }
        rest = word.key
        used += 1
      }

      if not stands_for(symbol, try rest.next_char()) { return none }
    }
  }

  // In "Rue Haute 123 - 1000 Bruxelles", the dash is between two parts.
  if is_spread and pasted.get(used)?.gap == :space { return none }
  if rest.is_empty() { used } else { none }
}
