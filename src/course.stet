// A whole course, with its files read.

import ./characters
import ./division
import ./instructions { Instructions }
import ./lexicon { Lexicon }
import ./line_break { BrokenWord }
import ./passage { Passage }
import ./phrases { Phrases }
import ./plan { Plan }
import ./span { Span, are_spans_of }
import ./syllabus { Syllabus, WeekNumber, is_seen_by, is_taught_by }
import ./verdict

pub data LessonText { week: WeekNumber, name: Text, contents: Text }

pub fn LessonText.place(self, line_number: Int) -> Text { "{@name}:{line_number}" }

pub type Course {
  pub readonly plan: Plan,
  pub readonly texts: List<LessonText>,
  pub readonly syllabus: Syllabus,
  pub readonly instructions: Instructions,
  lexicon: Lexicon,
  phrases: Phrases,
}

// Every week's vocabulary joins the dictionary, so a text is divided the same way in any week.
pub fn Course.new(
  take plan: Plan,
  take dictionary: Set<Text>,
  take phrases: Phrases,
  take texts: List<LessonText>,
) -> Course {
  claim result.plan == old plan and result.phrases == old phrases and result.texts == old texts

  // What students know in each week is what this plan has taught by then.
  claim every word: Text, week: WeekNumber {
    result.syllabus.knows(word, week) == is_taught_by(result.plan, word, week)
  }

  claim every character: Char, week: WeekNumber {
    result.syllabus.is_familiar(character, week) == is_seen_by(result.plan, character, week)
  }

  // Texts are divided by the dictionary's words and the plan's, whichever week they're in.
  claim every spelling: List<Char> {
    result.lexicon.has(spelling) == any word: Text {
      word.chars.remaining() == spelling
        and ((old dictionary).has(word) or is_taught_by(result.plan, word, result.plan.weeks.size))
    }
  }

  claim every spelling: List<Char> {
    result.instructions.has(spelling)
      == any listed in result.plan.instructions { listed.chars.remaining() == spelling }
  }

  syllabus = Syllabus(plan)
  lexicon = Lexicon(dictionary.into_list() + syllabus.words.keys())
  instructions = Instructions(plan.instructions)
  Course { plan, texts, syllabus, lexicon, phrases, instructions }
}

// Marks and notes go by `spans`. Review goes by `passages`, which include those in instructions.
pub data CheckedLine { spans: List<Span>, passages: List<Passage> }

fn standard_glyphs(passage: Passage) -> List<Char> {
  claim result == characters.standard_forms(characters.glyphs(passage.written))

  characters.glyphs(passage.written).map(glyph => glyph.standard)
}

pub fn Course.check_line(self, line: Str, week: WeekNumber) -> CheckedLine {
  claim result.spans.flat_map(span => span.written()) == line.bytes

  // Instructions play no part in dividing the line, and only decide which passages are judged.
  claim result.passages == division.passages(@lexicon, @phrases, line)
  claim are_spans_of(
    result.spans,
    result.passages,
    @instructions.covered(result.passages.map(passage => standard_glyphs(passage))),
    @syllabus,
    week,
  )

  passages = division.passages(@lexicon, @phrases, line)
  is_covered = @instructions.find(passages.map(passage => standard_glyphs(passage)))
  var spans = List<Span>()
  for at, passage in passages {
    invariant spans.flat_map(it => it.written()) == passages[..at].flat_map(it => it.written.bytes)
    invariant are_spans_of(spans, passages[..at], is_covered, @syllabus, week)

    if not is_covered[at] {
      spans.push(:passage(verdict.judge(passage, @syllabus, week)))
    } else if edit spans.last() is some(:instruction(written)) {
      written.add(passage.written)
    } else {
      spans.push(:instruction(passage.written))
    }
  }

  CheckedLine { spans, passages }
}

// Passes each line to `handle` with its number, as it's checked, so that only one is held at a
// time.
pub fn Course.check_lines(self, text: LessonText, handle: fn(Int, take CheckedLine)) {
  for index, line in text.contents.lines() { handle(index + 1, @check_line(line, text.week)) }
}

pub fn Course.broken_words(self, text: LessonText) -> List<BrokenWord> {
  line_break.broken_words(@lexicon, @phrases, @syllabus, text.week, text.contents)
}
