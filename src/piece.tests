fn describe(written: Str) -> (Text, Bool) {
  piece = Piece(written)
  (piece.word, piece.has_chinese)
}

expect describe("大\u{200b}\u{2f08}") == ("大人", true)
expect describe("Ｔ恤") == ("T恤", true)
expect describe("。") == ("。", false)
expect describe("\u{200b}") == ("", false)
