// Decides where a label's lines break, and writes them. Nothing here changes or removes a word.

import unicode { display_width }
import ./address { Part }
import ./arrange { Piece, has_piece, parts_in }
import ./packing { merged, width_of }
import ./typed
import ./words

const joiner = ", "

// The text is on one of the lines, whole.
pub spec fn shows(lines: [Text], text: Str) -> Bool {
  any line in lines { line.contains(text) }
}

// The lines that have each piece once and in order, after a line break or else its separator.
pub spec fn lines_of(pieces: [Piece]) -> [[u8]] {
  last = pieces.last() else return []
  above = lines_of(pieces[..pieces.size - 1])
  if last.begins_line or above.is_empty() { return above + [last.text.bytes] }
  above[..above.size - 1] + [above[above.size - 1] + last.separator.bytes + last.text.bytes]
}

pub spec fn bytes_of(lines: [Text]) -> [[u8]] { lines.map(line => line.bytes) }

pub spec fn texts_in(pieces: [Piece]) -> [[u8]] { pieces.map(piece => piece.text.bytes) }

// What a line break may not divide: the whole of a number, a plain line's numbers with the words
// beside them, or each word of anything else.
pub spec fn unbroken(part: Part) -> [[u8]] {
  if part.field is :house_number | :apartment | :po_box | :postal_code {
    [part.text.bytes]
  } else if part.field == :plain_line {
    tied(part.text.word_list())
  } else {
    part.text.word_list()
  }
}

// The words, with neighbors made one if either may be a number and no comma is between them.
spec fn tied(all: [[u8]]) -> [[u8]] {
  claim result.is_empty() == all.is_empty()

  if all.size <= 1 { return all }
  (before, last) = (all[all.size - 2], all[all.size - 1])
  above = tied(all[..all.size - 1])
  if before.last() == ',' or not (typed.may_be_number(before) or typed.may_be_number(last)) {
    return above + [last]
  }

  above[..above.size - 1] + [above[above.size - 1] + " " + last]
}

pub fn write(pieces: [Piece]) -> List<Text> {
  claim bytes_of(result) == lines_of(pieces)
  claim every piece in pieces { shows(result, piece.text) }

  var lines = List<Text>()
  for at, piece in pieces {
    invariant every done in pieces[..at] { shows(lines, done.text) }

    if piece.begins_line or lines.is_empty() {
      lines.push(piece.text)
    } else {
      lines[lines.size - 1].add(piece.separator + piece.text)
    }
  }

  lines
}

// Breaks the lines that are too wide, between words. A word or a number that's too wide stays so.
pub fn wrap(pieces: [Piece], max_width: Size) -> List<Piece> {
  claim every piece in pieces {
    if piece.field.is_number() { has_piece(result, piece.field, piece.text) }
  }

  claim texts_in(result) == parts_in(pieces).flat_map(part => unbroken(part))
  claim every unit in result {
    unit.separator == " " or any piece in pieces { piece.separator == unit.separator }
  }

  var units = all_units(pieces), width = 0
  for at in 0..units.size {
    own = display_width(units[at].text)
    added = display_width(units[at].separator) + own

    // If the next unit belongs with this one, they move down together.
    var following = 0
    if units.get(at + 1) is some(next) and belong_together(units[at], next) {
      following = display_width(next.separator) + display_width(next.text)
      if own + following > max_width { following = 0 }
    }

    if width + added + following > max_width { units[at].begins_line = true }
    width = if units[at].begins_line { own } else { width + added }
  }

  units
}

fn all_units(pieces: [Piece]) -> List<Piece> {
  claim every piece in pieces {
    if piece.field.is_number() { has_piece(result, piece.field, piece.text) }
  }

  claim texts_in(result) == parts_in(pieces).flat_map(part => unbroken(part))
  claim every unit in result {
    unit.separator == " " or any piece in pieces { piece.separator == unit.separator }
  }

  pieces.flat_map(piece => unbreakable_units(piece))
}

fn unbreakable_units(piece: Piece) -> List<Piece> {
  claim texts_in(result) == unbroken(Part { field: piece.field, text: piece.text })
  claim every unit in result { unit.separator == " " or unit.separator == piece.separator }

  if piece.field.is_number() { return [piece] }
  var units = List<Piece>(), before: Str = ""
  spec all = piece.text.word_list()
  for word in piece.text.words() {
    spec done = all[..all.size - _rest.remaining().size]

    invariant all == done + _rest.remaining()
    invariant texts_in(units) == if piece.field == :plain_line { tied(done) } else { done }
    invariant done.is_empty() or done.last() == before.bytes

    if units.is_empty() {
      units.push(Piece { ..piece, text: word })
    } else if piece.field == :plain_line and not may_break_between(before, word) {
      units[units.size - 1].text.add(" " + word)
    } else {
      units.push(Piece { field: piece.field, text: word, separator: " ", begins_line: false })
    }

    before = word
  }

  units
}

// Any number in a plain line could be the postal code or the house's, and so could its neighbors,
// as in "1015 CS".
fn may_break_between(first: Str, second: Str) -> Bool {
  first.ends_with(",") or not (words.may_be_number(first) or words.may_be_number(second))
}

// A house number that began a line after its street would seem to belong to what follows it.
fn belong_together(first: Piece, second: Piece) -> Bool {
  not second.begins_line
    and (first.field, second.field) is (:street, :house_number)
      | (:house_number, :street)
      | (:region, :postal_code)
}

// Joins lines until there are few enough, or no more fit side by side. It works from the top, so
// that the postal code's line, which machines read, is usually the last to change.
pub fn join(edit pieces: List<Piece>, max_lines: Int, max_width: Size) {
  claim pieces.size == (old pieces).size
  claim every i in 0..pieces.size { pieces[i].text == (old pieces)[i].text }
  claim every i in 0..pieces.size {
    pieces[i].separator == ", " or pieces[i].separator == (old pieces)[i].separator
  }

  // If any way of joining the lines would fit, this one does.
  spec is_possible = can_fit(old pieces, max_lines, max_width)
  claim if is_possible {
    lines_of(pieces).size <= max_lines
      and every line in lines_of(pieces) { width_of(line) <= max_width }
  }

  spec given = pieces
  spec all = lines_of(pieces)
  spec var marks: [Bool] = []
  widths = widths_of(pieces)
  var excess = widths.size - max_lines, line = 0, width = 0
  for at in 0..pieces.size {
    invariant line == marks.size and line <= all.size
    invariant if is_possible { is_merged(pieces[..at], given[..at], marks) }
    invariant if is_possible {
      excess == merged(all[..line], marks).size + all.size - line - max_lines
    }

    invariant if is_possible and line > 0 {
      packing.is_on_track(merged(all[..line], marks), width, all[line..], max_lines, max_width)
    }

    spec above = pieces[..at]
    proof merge_next(above, given[..at], marks, given[at])
    if not pieces[at].begins_line { continue }

    joined = width + joiner.size + widths[line]
    joins = line > 0 and excess > 0 and joined <= max_width
    proof if is_possible {
      packing.stays_on_track(all, marks, width, max_lines, max_width, joins)
    }

    if joins {
      pieces[at].begins_line = false
      pieces[at].separator = joiner
      excess -= 1
      width = joined
    } else {
      width = widths[line]
    }

    prove pieces[..at + 1] == above + [pieces[at]]
    spec marks += [joins]
    line += 1
  }
}

pub spec fn can_fit(pieces: [Piece], room: Int, max_width: Int) -> Bool {
  pieces.size > 0 and pieces[0].begins_line and packing.can_fit(lines_of(pieces), room, max_width)
}

fn widths_of(pieces: [Piece]) -> List<Int> {
  claim result.size == lines_of(pieces).size
  claim every at, line in lines_of(pieces) { result[at] == width_of(line) }

  write(pieces).map(line => display_width(line))
}

// `after` is `before` with each marked line joined to the one above.
spec fn is_merged(after: [Piece], before: [Piece], marks: [Bool]) -> Bool {
  opaque

  marks.size == lines_of(before).size and lines_of(after) == merged(lines_of(before), marks)
}

proof fn merge_next(after: [Piece], before: [Piece], marks: [Bool], next: Piece) {
  spec joined = Piece { ..next, begins_line: false, separator: joiner }
  claim if is_merged(after, before, marks) and next.begins_line {
    is_merged(after + [next], before + [next], marks + [false])
  }

  claim if is_merged(after, before, marks) and next.begins_line {
    is_merged(after + [joined], before + [next], marks + [true])
  }

  claim if is_merged(after, before, marks) and not next.begins_line and before.size > 0 {
    is_merged(after + [next], before + [next], marks)
  }
}
