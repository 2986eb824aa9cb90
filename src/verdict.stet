// Compares a passage's best divisions with what students know.

import ./passage { Passage, Reading, piece_is_in_a_division, run_has_only_segments }
import ./piece { Piece, rejoined }
import ./syllabus { Syllabus, WeekNumber }

pub type Verdict =
  | known      // every best division has only known words
  | untaught   // every best division has an untaught word
  | uncertain  // the best divisions disagree

// `division` is a best division with the fewest untaught words. If there are others, `alternative`
// is one with the most. `untaught_words` covers all of the best divisions.
pub data Judgment {
  verdict: Verdict,
  division: List<Piece>,
  alternative: List<Piece>?,
  untaught_words: Set<Text>,
}

fn is_untaught(piece: Piece, syllabus: Syllabus, week: WeekNumber) -> Bool {
  piece.has_chinese and not syllabus.knows(piece.word, week)
}

// The claims' own statement of the rule: the whole word has been taught, by this week.
spec fn needs_no_mark(piece: Piece, syllabus: Syllabus, week: Int) -> Bool {
  not piece.has_chinese or (syllabus.words.get(piece.word) is some(taught) and taught <= week)
}

spec fn are_known(pieces: [Piece], syllabus: Syllabus, week: Int) -> Bool {
  every piece in pieces { needs_no_mark(piece, syllabus, week) }
}

spec fn can_be_known(passage: Passage, syllabus: Syllabus, week: Int) -> Bool {
  any reading: Reading {
    passage.divides_into(reading.pieces) and are_known(reading.pieces, syllabus, week)
  }
}

spec fn can_be_untaught(passage: Passage, syllabus: Syllabus, week: Int) -> Bool {
  any reading: Reading {
    passage.divides_into(reading.pieces) and not are_known(reading.pieces, syllabus, week)
  }
}

proof fn untaught_segment_is_in_a_division(passage: Passage, syllabus: Syllabus, week: Int) {
  claim can_be_untaught(passage, syllabus, week)
    == any segment in passage.segments { not are_known(segment.pieces, syllabus, week) }

  if passage.segments.first_where(it => not are_known(it.pieces, syllabus, week)) is some(untaught)
      and untaught.pieces.first_where(it => not needs_no_mark(it, syllabus, week)) is some(piece) {
    piece_is_in_a_division(passage, untaught, piece)
  } else {
    prove every reading: Reading {
      if passage.divides_into(reading.pieces) { are_known(reading.pieces, syllabus, week) }
    } by {
      run_has_only_segments(passage.segments, 0, passage.written.size, reading.pieces)
    }
  }
}

// Returns a best division with the fewest untaught words.
fn easiest_division(passage: Passage, syllabus: Syllabus, week: WeekNumber) -> List<Piece> {
  claim are_known(result, syllabus, week) == can_be_known(passage, syllabus, week)

  easiest = passage.lowest_scoring(:longest_first, piece => {
    if is_untaught(piece, syllabus, week) { 1 } else { 0 }
  })

  spec found = Reading { pieces: easiest }
  prove passage.divides_into(found.pieces)
  easiest
}

// Returns a best division with the most untaught words. It breaks ties in the opposite way from
// `easiest_division`, so they only find the same division if there's no other.
fn hardest_division(passage: Passage, syllabus: Syllabus, week: WeekNumber) -> List<Piece> {
  claim if can_be_untaught(passage, syllabus, week) { not are_known(result, syllabus, week) }

  passage.lowest_scoring(:shortest_first, piece => {
    if is_untaught(piece, syllabus, week) { -1 } else { 0 }
  })
}

pub fn judge(passage: Passage, syllabus: Syllabus, week: WeekNumber) -> Judgment {
  // Both of the divisions that are shown rejoin into the passage.
  claim rejoined(result.division) == passage.written.bytes
  claim if result.alternative is some(other) { rejoined(other) == passage.written.bytes }

  // One untaught word in any of the best divisions is enough for a mark, and each is named.
  claim (result.verdict is :known)
    == every segment in passage.segments { are_known(segment.pieces, syllabus, week) }
  claim every segment in passage.segments {
    every piece in segment.pieces {
      needs_no_mark(piece, syllabus, week) or result.untaught_words.has(piece.word)
    }
  }

  // No other word is named.
  claim every word in result.untaught_words {
    any segment in passage.segments {
      any piece in segment.pieces {
        piece.word == word and not needs_no_mark(piece, syllabus, week)
      }
    }
  }

  // A passage is uncertain exactly if its best divisions disagree.
  claim (result.verdict is :known) == not can_be_untaught(passage, syllabus, week)
  claim (result.verdict is :untaught) == not can_be_known(passage, syllabus, week)

  // What's shown are best divisions. If they disagree, the first is known and the second isn't.
  claim passage.divides_into(result.division)
  claim if result.alternative is some(other) {
    passage.divides_into(other) and other != result.division
  }

  claim (result.verdict is not :untaught)
    == every piece in result.division { needs_no_mark(piece, syllabus, week) }
  claim if result.verdict is :uncertain {
    result.alternative is some(other) and not are_known(other, syllabus, week)
  }

  untaught_words = passage.words_where(piece => is_untaught(piece, syllabus, week))
  proof untaught_segment_is_in_a_division(passage, syllabus, week)
  easiest = easiest_division(passage, syllabus, week)
  var hardest: List<Piece>? = none
  if passage.is_ambiguous() { hardest = hardest_division(passage, syllabus, week) }

  // Divisions that come out the same count as one.
  if hardest == easiest { hardest = none }

  verdict: Verdict = if untaught_words.is_empty() {
    :known
  } else if easiest.any(piece => is_untaught(piece, syllabus, week)) {
    :untaught
  } else {
    :uncertain
  }

  Judgment { verdict, division: easiest, alternative: hardest, untaught_words }
}
