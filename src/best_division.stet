// Defines a text's best divisions, for claims. It doesn't say how to find them.
//
// A text is given as the standard forms of its glyphs, and places in it are counted in glyphs.

import ./characters
import ./lexicon { Lexicon }

// A division is given by where each of its pieces ends.
pub spec data Division { ends: List<Int> }

// A piece is a listed word or a single character.
pub spec fn may_be_piece(lexicon: Lexicon, text: [Char], start: Int, end: Int) -> Bool {
  0 <= start < end <= text.size and (end == start + 1 or lexicon.has_word_at(text, start, end))
}

pub spec fn is_unlisted(lexicon: Lexicon, text: [Char], start: Int, end: Int) -> Bool {
  may_be_piece(lexicon, text, start, end)
    and not lexicon.has_word_at(text, start, end)
    and characters.is_chinese(text[start])
}

// `ends` divides the text from `start` on.
pub spec fn divides(lexicon: Lexicon, text: [Char], start: Int, ends: [Int]) -> Bool {
  end = ends.first() else return start == text.size
  may_be_piece(lexicon, text, start, end) and divides(lexicon, text, end, ends[1..])
}

pub spec fn unlisted_count(lexicon: Lexicon, text: [Char], start: Int, ends: [Int]) -> Int {
  end = ends.first() else return 0
  rest = unlisted_count(lexicon, text, end, ends[1..])
  if is_unlisted(lexicon, text, start, end) { rest + 1 } else { rest }
}

// No division has fewer pieces, or as many pieces and fewer unlisted characters.
pub spec fn is_best(lexicon: Lexicon, text: [Char], ends: [Int]) -> Bool {
  divides(lexicon, text, 0, ends) and every other: Division {
    if divides(lexicon, text, 0, other.ends) {
      ends.size < other.ends.size
        or (ends.size == other.ends.size
          and unlisted_count(lexicon, text, 0, ends)
            <= unlisted_count(lexicon, text, 0, other.ends))
    }
  }
}
