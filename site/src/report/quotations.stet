// Finds the spellings that a sentence quotes, so that the page can keep them from being translated.

pub data Piece { text: Text, is_quoted: Bool }

// A quotation keeps its marks.
pub fn pieces_of(sentence: Str) -> List<Piece> {
  claim result.flat_map(piece => piece.text.bytes) == sentence

  var pieces = List<Piece>(), rest = sentence
  while rest.find_bytes("“") is some(start) and rest[start..].find_bytes("”") is some(length) {
    invariant pieces.flat_map(piece => piece.text.bytes) + rest == sentence

    end = start + length + "”".size
    pieces.push(Piece { text: rest[..start], is_quoted: false })
    pieces.push(Piece { text: rest[start..end], is_quoted: true })
    rest = rest[end..]
  }

  pieces.push(Piece { text: rest, is_quoted: false })
  pieces
}

test "each quotation is a piece, unless it's never closed" {
  pieces = pieces_of("It’s “Ram Dhin” in A”, and “Gopal” or “Hari.")
  expect pieces.filter(it => it.is_quoted).map(it => it.text) == ["“Ram Dhin”", "“Gopal”"]
  expect pieces.last()?.text == " or “Hari."
}
