// A word of a divided text, or a character that's left over, such as punctuation.

import ./characters

// What's known about a piece always follows from what's `written`, so no way of dividing a text can
// pass one word off as another, or a Chinese character as punctuation.
pub type Piece {
  pub readonly written: Text,
  pub readonly word: Text,
  pub readonly has_chinese: Bool,
}
  claim @word == characters.standard_spelling(@written)
  claim @has_chinese == any character in @written.chars { characters.is_chinese(character) }

pub fn Piece.new(written: Str) -> Piece {
  claim result.written == written

  Piece {
    written,
    word: characters.standard_spelling(written),
    has_chinese: characters.has_chinese(written),
  }
}

pub spec fn rejoined(pieces: [Piece]) -> [u8] { pieces.flat_map(piece => piece.written.bytes) }
