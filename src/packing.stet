// Defines when lines can be joined to fit, by trying every way to join them. None of this is built.

import unicode

pub spec fn width_of(line: [u8]) -> Int {
  opaque

  claim result >= 0

  if is_utf8(line) and line.size <= 1 << 48 { unicode.display_width(line) } else { 0 }
}

// Some way of joining neighbors with ", " leaves at most `room` lines, of which none is too wide.
// It leaves out text that gets wider when it's joined, as a stray piece of an emoji might.
pub spec fn can_fit(lines: [[u8]], room: Int, max_width: Int) -> Bool {
  lines.size > 0 and can_go_on(lines[0], width_of(lines[0]), lines[1..], room, max_width)
}

// The same, for a first line that counts as `used` columns.
spec fn can_go_on(first: [u8], used: Int, rest: [[u8]], room: Int, max_width: Int) -> Bool {
  used >= 0 and can_pack(used, rest, room, max_width) and widths_add_up(first, used, rest)
}

spec fn can_pack(used: Int, rest: [[u8]], room: Int, max_width: Int) -> Bool {
  decreases rest.size

  if used > max_width or room < 1 { return false }
  next = rest.first() else return true
  can_pack(used + 2 + width_of(next), rest[1..], room, max_width)
    or can_pack(width_of(next), rest[1..], room - 1, max_width)
}

spec fn widths_add_up(first: [u8], used: Int, rest: [[u8]]) -> Bool {
  decreases rest.size

  if width_of(first) > used { return false }
  next = rest.first() else return true
  widths_add_up(first + ", " + next, used + 2 + width_of(next), rest[1..])
    and widths_add_up(next, width_of(next), rest[1..])
}

// The rest of this file shows that joining from the top finds a way whenever there is one.

// The lines, with each whose index is marked joined to the one above.
pub spec fn merged(lines: [[u8]], marks: [Bool]) -> [[u8]] {
  decreases lines.size
  claim result.is_empty() == lines.is_empty()

  last = lines.last() else return []
  is_joined = marks.last() else false
  above = merged(lines[..lines.size - 1], marks[..max(marks.size - 1, 0)])
  if above.is_empty() or not is_joined { return above + [last] }
  above[..above.size - 1] + [above[above.size - 1] + ", " + last]
}

// The lines that are `done` fit, and there's still a way to fit the rest.
pub spec fn is_on_track(done: [[u8]], used: Int, rest: [[u8]], room: Int, max_width: Int) -> Bool {
  opaque

  claim if result {
    done.size <= room and every line in done { width_of(line) <= max_width }
  }

  done.size > 0
    and (every line in done { width_of(line) <= max_width })
    and can_go_on(done[done.size - 1], used, rest, room - done.size + 1, max_width)
}

pub proof fn stays_on_track(
  lines: [[u8]],
  marks: [Bool],
  used: Int,
  room: Int,
  max_width: Int,
  joins: Bool,
) {
  spec at = marks.size

  require at < lines.size

  spec done = merged(lines[..at], marks)
  spec joined = used + 2 + width_of(lines[at])

  require if at == 0 {
    can_fit(lines, room, max_width)
  } else {
    is_on_track(done, used, lines[at..], room, max_width)
  }

  require joins == (at > 0 and done.size + lines.size - at > room and joined <= max_width)

  spec next = merged(lines[..at + 1], marks + [joins])
  claim next.size == done.size + if joins { 0 } else { 1 }
  claim is_on_track(
    next,
    if joins { joined } else { width_of(lines[at]) },
    lines[at + 1..],
    room,
    max_width,
  )

  left = room - done.size + 1
  easier_start_fits(joined, width_of(lines[at]), lines[at + 1..], left, left - 1, max_width)
  easier_start_fits(width_of(lines[at]), joined, lines[at + 1..], left - 1, left, max_width)
}

// What could be packed still can after a narrower start, with a line more, or with a line for each.
proof fn easier_start_fits(
  used: Int,
  other: Int,
  rest: [[u8]],
  room: Int,
  other_room: Int,
  max_width: Int,
) {
  decreases rest.size

  spec is_easier =
    (other <= used and other_room >= room) or other_room > room or other_room > rest.size
  claim if used >= 0
      and can_pack(used, rest, room, max_width)
      and other <= max_width
      and is_easier {
    can_pack(other, rest, other_room, max_width)
  }

  if rest.size > 0 {
    next = width_of(rest[0])
    easier_start_fits(used + 2 + next, other + 2 + next, rest[1..], room, other_room, max_width)
    easier_start_fits(used + 2 + next, next, rest[1..], room, other_room - 1, max_width)
    easier_start_fits(next, next, rest[1..], room - 1, other_room - 1, max_width)
  }
}
