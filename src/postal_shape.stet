// Recognizes postal codes by their shapes, such as "@# #@@".

import unicode
import ./words { Word }

// The groups are the shape's characters between its spaces.
pub type Shape { groups: List<List<Char>> }

// Returns none for a shape with no # or @, which is a mistake such as "99999".
pub fn Shape.parse(text: Str) -> Shape? {
  if not (text.has('#') or text.has('@')) { return none }
  Shape { groups: words.split(text).map(word => word.key.char_list()) }
}

fn stands_for(symbol: Char, c: Char) -> Bool {
  match symbol {
    '#' => unicode.is_digit(c)
    '@' => c is 'a'..='z'
    else => c == symbol
  }
}

// If `pasted` begins with a code of this shape, returns how many words it takes. People often leave
// out a code's spaces, so those are optional.
pub fn Shape.match_at_start(self, pasted: [Word]) -> Size? {
  var used: Size = 0, rest: Str = ""
  for group in @groups {
    if rest.is_empty() {
      word = try pasted.get(used)
      if used > 0 and word.gap != :space { return none }
      rest = word.key
      used += 1
    }

    for symbol in group {
      if not stands_for(symbol, try rest.next_char()) { return none }
    }
  }

  if rest.is_empty() { used } else { none }
}
