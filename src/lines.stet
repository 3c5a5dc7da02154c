// Turns arranged pieces into lines of text.

import ./arrange { Piece }

// Writes a line for each row.
pub fn write(pieces: [Piece]) -> List<Text> {
  var lines = List<Text>()
  for at, piece in pieces {
    if at > 0 and pieces[at - 1].row == piece.row {
      lines[lines.size - 1].add(piece.separator + piece.text)
    } else {
      lines.push(piece.text)
    }
  }

  lines
}
