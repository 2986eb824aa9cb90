// Compares a passage's best divisions with what students know.

import ./division { Passage }
import ./piece { Piece }
import ./syllabus { Syllabus, WeekNumber }

pub type Verdict =
  | known      // every best division has only known words
  | untaught   // every best division has an untaught word
  | uncertain  // the best divisions disagree

// `division` is a best division with the fewest untaught words. If there are others, `alternative`
// is one with the most. `untaught_words` covers all of the best divisions.
pub data Judgment {
  verdict: Verdict,
  division: List<Piece>,
  alternative: List<Piece>?,
  untaught_words: Set<Text>,
}

fn is_untaught(piece: Piece, syllabus: Syllabus, week: WeekNumber) -> Bool {
  piece.has_chinese and not syllabus.knows(piece.word, week)
}

// The claims' own statement of the rule: the whole word has been taught, by this week.
spec fn needs_no_mark(piece: Piece, syllabus: Syllabus, week: Int) -> Bool {
  not piece.has_chinese or (syllabus.words.get(piece.word) is some(taught) and taught <= week)
}

pub fn judge(passage: Passage, syllabus: Syllabus, week: WeekNumber) -> Judgment {
  // Both of the divisions that are shown rejoin into the passage.
  claim division.rejoined(result.division) == passage.written.bytes
  claim if result.alternative is some(other) { division.rejoined(other) == passage.written.bytes }

  // One untaught word in any of the best divisions is enough for a mark, and each is named.
  claim (result.verdict is :known)
    == every candidate in passage.candidates { needs_no_mark(candidate.piece, syllabus, week) }
  claim every candidate in passage.candidates {
    needs_no_mark(candidate.piece, syllabus, week)
      or result.untaught_words.has(candidate.piece.word)
  }

  // An uncertain passage really can be read with known words, and comes with a second division.
  claim (result.verdict is not :untaught)
    == every piece in result.division { needs_no_mark(piece, syllabus, week) }
  claim if result.verdict is :uncertain { result.alternative is not none }

  var untaught_words = Set<Text>()
  for candidate in passage.candidates {
    if is_untaught(candidate.piece, syllabus, week) { untaught_words.add(candidate.piece.word) }
  }

  // The two searches break ties in opposite ways, so they never find the same division.
  easiest = passage.lowest_scoring(:longest_first, piece => {
    if is_untaught(piece, syllabus, week) { 1 } else { 0 }
  })

  var hardest: List<Piece>? = none
  if passage.is_ambiguous() {
    hardest = passage.lowest_scoring(:shortest_first, piece => {
      if is_untaught(piece, syllabus, week) { -1 } else { 0 }
    })
  }

  verdict: Verdict = if untaught_words.is_empty() {
    :known
  } else if easiest.any(piece => is_untaught(piece, syllabus, week)) {
    :untaught
  } else {
    :uncertain
  }

  Judgment { verdict, division: easiest, alternative: hardest, untaught_words }
}
