// Shows a line divided into words, with marks on the passages that aren't known and notes on why.

import ./piece { Piece }
import ./syllabus { Syllabus, WeekNumber }
import ./verdict { Judgment }

// Punctuation and spaces already show where a word ends.
fn separator(before: Piece, after: Piece) -> Str {
  from constants

  if before.has_chinese and after.has_chinese { "|" } else { "" }
}

fn divided(pieces: [Piece]) -> Text { pieces.map(piece => piece.written).join("|") }

// Returns the line as it was written, with only |, [, [? and ] added.
pub fn marked_line(judgments: [Judgment]) -> Text {
  var line = ""
  for at, judgment in judgments {
    if at > 0 and judgments[at - 1].division.last() is some(before) {
      line.add(separator(before, judgment.division[0]))
    }

    words = divided(judgment.division)
    line.add(match judgment.verdict {
      :known => words
      :untaught => "[{words}]"
      :uncertain => "[?{words}]"
    })
  }

  line
}

fn word_note(word: Str, syllabus: Syllabus, week: WeekNumber) -> Text {
  timing = if syllabus.words.get(word) is some(taught) {
    "early, taught in week {taught}"
  } else {
    "never taught"
  }

  unfamiliar = syllabus.unfamiliar_characters(word, week).map(character => "{character}")
  novelty = match unfamiliar {
    [] if word.char_count() == 1 => "familiar character, new as a word by itself"
    [] => "new combination of familiar characters"
    [character] => "unfamiliar character {character}"
    else => "unfamiliar characters {unfamiliar.join(" ")}"
  }

  "{word}: {timing}; {novelty}"
}

// Returns the lines that explain a passage's mark.
fn passage_note(judgment: Judgment, syllabus: Syllabus, week: WeekNumber) -> List<Text> {
  if judgment.verdict is :known { return [] }

  words = judgment.untaught_words.map(word => word_note(word, syllabus, week))
  alternative = judgment.alternative else return words
  (one, other) = (divided(judgment.division), divided(alternative))
  heading = if judgment.verdict is :uncertain {
    "uncertain: known as {one}, but not as {other}"
  } else {
    "not known however it's divided: {one} or {other}"
  }

  [heading] + words.map(note => "  {note}")
}

// Returns the notes for a line. A passage that the line repeats is explained once.
pub fn notes(judgments: [Judgment], syllabus: Syllabus, week: WeekNumber) -> List<Text> {
  Set.of(judgments.map(judgment => passage_note(judgment, syllabus, week)))
    .keys()
    .flat_map(lines => lines)
}
