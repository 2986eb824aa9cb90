// Shows a line divided into words, with marks on the passages that aren't known and notes on why.

import ./piece { Piece }
import ./span { Span }
import ./syllabus { Syllabus, WeekNumber }
import ./verdict { Judgment }

// Punctuation and spaces already show where a word ends.
fn separator(before: Piece, after: Piece) -> Str {
  from constants

  if before.has_chinese and after.has_chinese { "|" } else { "" }
}

fn divided(pieces: [Piece]) -> Text { pieces.map(piece => piece.written).join("|") }

fn marked_passage(judgment: Judgment) -> Text {
  words = divided(judgment.division)
  match judgment.verdict {
    :known => words
    :untaught => "[{words}]"
    :uncertain => "[?{words}]"
  }
}

// Returns the line as it was written, with only |, [, [?, ] and braces added.
pub fn marked_line(spans: [Span]) -> Text {
  var line = ""
  for at, span in spans {
    match span {
      :instruction(written) => line.add("\{{written}}")
      :passage(judgment) => {
        if spans.get(at - 1) is some(:passage(previous))
            and previous.division.last() is some(before) {
          line.add(separator(before, judgment.division[0]))
        }

        line.add(marked_passage(judgment))
      }
    }
  }

  line
}

// Why a word with a note isn't known yet.
type Timing = early(WeekNumber) | never_taught

fn timing_of(word: Str, syllabus: Syllabus) -> Timing {
  if syllabus.words.get(word) is some(taught) { :early(taught) } else { :never_taught }
}

fn word_note(word: Str, syllabus: Syllabus, week: WeekNumber) -> Text {
  timing = match timing_of(word, syllabus) {
    :early(taught) => "early, taught in week {taught}"
    :never_taught => "never taught"
  }

  unfamiliar = syllabus.unfamiliar_characters(word, week).map(character => "{character}")
  novelty = match unfamiliar {
    [] if word.char_count() == 1 => "familiar character, new as a word by itself"
    [] => "new combination of familiar characters"
    [character] => "unfamiliar character {character}"
    else => "unfamiliar characters {unfamiliar.join(" ")}"
  }

  "{word}: {timing}; {novelty}"
}

// Returns the lines that explain a passage's mark.
fn passage_note(span: Span, syllabus: Syllabus, week: WeekNumber) -> List<Text> {
  :passage(judgment) = span else return []
  if judgment.verdict is :known { return [] }

  words = judgment.untaught_words.map(word => word_note(word, syllabus, week))
  alternative = judgment.alternative else return words
  (one, other) = (divided(judgment.division), divided(alternative))
  heading = if judgment.verdict is :uncertain {
    "uncertain: known as {one}, but not as {other}"
  } else {
    "not known however it's divided: {one} or {other}"
  }

  [heading] + words.map(note => "  {note}")
}

// Returns the notes for a line. A passage that the line repeats is explained once.
pub fn notes(spans: [Span], syllabus: Syllabus, week: WeekNumber) -> List<Text> {
  Set.of(spans.map(span => passage_note(span, syllabus, week))).keys().flat_map(lines => lines)
}

// Returns the words that a line's notes call never taught, in their order.
pub fn never_taught_in(spans: [Span], syllabus: Syllabus) -> Set<Text> {
  var words = Set<Text>()
  for span in spans {
    if span is :passage(judgment) { words.add_all(judgment.untaught_words) }
  }

  words.retain(word => timing_of(word, syllabus) is :never_taught)
  words
}
