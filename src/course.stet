// A whole course, with its files read.

import ./characters
import ./division
import ./instructions { Instructions }
import ./lexicon { Lexicon }
import ./line_break { BrokenWord }
import ./passage { Passage }
import ./phrases { Phrases }
import ./piece { rejoined }
import ./plan { Plan }
import ./syllabus { Syllabus, WeekNumber, is_seen_by, is_taught_by }
import ./verdict { Judgment }

pub data LessonText { week: WeekNumber, name: Text, contents: Text }

pub fn LessonText.place(self, line_number: Int) -> Text { "{@name}:{line_number}" }

pub type Course {
  pub readonly plan: Plan,
  pub readonly texts: List<LessonText>,
  pub readonly syllabus: Syllabus,
  pub readonly instructions: Instructions,
  lexicon: Lexicon,
  phrases: Phrases,
}

// Every week's vocabulary joins the dictionary, so a text is divided the same way in any week.
pub fn Course.new(
  take plan: Plan,
  take dictionary: Set<Text>,
  take phrases: Phrases,
  take texts: List<LessonText>,
) -> Course {
  claim result.plan == old plan and result.phrases == old phrases and result.texts == old texts

  // What students know in each week is what this plan has taught by then.
  claim every word: Text, week: WeekNumber {
    result.syllabus.knows(word, week) == is_taught_by(result.plan, word, week)
  }

  claim every character: Char, week: WeekNumber {
    result.syllabus.is_familiar(character, week) == is_seen_by(result.plan, character, week)
  }

  // Texts are divided by the dictionary's words and the plan's, whichever week they're in.
  claim every spelling: List<Char> {
    result.lexicon.has(spelling) == any word: Text {
      word.chars.remaining() == spelling
        and ((old dictionary).has(word) or is_taught_by(result.plan, word, result.plan.weeks.size))
    }
  }

  claim every spelling: List<Char> {
    result.instructions.has(spelling)
      == any listed in result.plan.instructions { listed.chars.remaining() == spelling }
  }

  syllabus = Syllabus(plan)
  lexicon = Lexicon(dictionary.into_list() + plan.words())
  instructions = Instructions(plan.instructions)
  Course { plan, texts, syllabus, lexicon, phrases, instructions }
}

fn Course.passages(self, line: Str) -> List<Passage> { division.passages(@lexicon, @phrases, line) }

// A part of a line, as the report shows it.
pub type Span = instruction(Text) | passage(Judgment)

spec fn Span.written(self) -> [u8] {
  match self {
    :instruction(text) => text.bytes
    :passage(judgment) => rejoined(judgment.division)
  }
}

// Marks and notes go by `spans`. Review goes by `reviewed`, which are all of the line's passages,
// so that an instruction can't change which words are used.
pub data CheckedLine { spans: List<Span>, reviewed: List<Passage> }

fn standard_glyphs(passage: Passage) -> List<Char> {
  claim result == characters.standard_forms(characters.glyphs(passage.written))

  characters.glyphs(passage.written).map(glyph => glyph.standard)
}

// `spans[index]` is `passages[at]`, in the same place on the line and judged as usual.
spec fn Course.shows(
  self,
  spans: [Span],
  index: Int,
  passages: [Passage],
  at: Int,
  week: WeekNumber,
) -> Bool {
  0 <= index < spans.size
    and 0 <= at < passages.size
    and spans[..index].sum(it => it.written().size) == passages[..at].sum(it => it.written.size)
    and spans[index] is :passage(judgment)
    and identical(judgment, verdict.judge(passages[at], @syllabus, week))
}

pub fn Course.check_line(self, line: Str, week: WeekNumber) -> CheckedLine {
  spec passages = division.passages(@lexicon, @phrases, line)
  spec spellings = passages.map(passage => standard_glyphs(passage))
  claim result.spans.flat_map(span => span.written()) == line.bytes

  // What's outside braces is exactly the whole line's passages that aren't in an instruction.
  claim every index, span in result.spans {
    span is :instruction(_) or any at in 0..passages.size {
      not @instructions.cover(spellings, at) and @shows(result.spans, index, passages, at, week)
    }
  }

  claim every at in 0..passages.size {
    @instructions.cover(spellings, at)
      or any index in 0..result.spans.size { @shows(result.spans, index, passages, at, week) }
  }

  // Instructions that overlap or touch come out as one.
  claim every index in 1..result.spans.size {
    result.spans[index - 1] is :passage(_) or result.spans[index] is :passage(_)
  }

  // Instructions play no part in review, or in a line that has none.
  claim result.reviewed == passages
  claim if every at in 0..passages.size { not @instructions.cover(spellings, at) } {
    result.spans.size == passages.size and every at, passage in passages {
      result.spans[at] is :passage(judgment)
        and identical(judgment, verdict.judge(passage, @syllabus, week))
    }
  }

  reviewed = @passages(line)
  is_covered = @instructions.find(reviewed.map(passage => standard_glyphs(passage)))
  var spans = List<Span>()
  for at, passage in reviewed {
    invariant spans.flat_map(it => it.written()) == reviewed[..at].flat_map(it => it.written.bytes)
    invariant spans.sum(it => it.written().size) == reviewed[..at].sum(it => it.written.size)
    invariant every index, span in spans {
      span is :instruction(_) or any done in 0..at {
        not is_covered[done] and @shows(spans, index, reviewed, done, week)
      }
    }

    invariant every done in 0..at {
      is_covered[done] or any index in 0..spans.size { @shows(spans, index, reviewed, done, week) }
    }

    invariant every index in 1..spans.size {
      spans[index - 1] is :passage(_) or spans[index] is :passage(_)
    }

    invariant if every done in 0..at { not is_covered[done] } {
      spans.size == at and every done in 0..at {
        spans[done] is :passage(judgment)
          and identical(judgment, verdict.judge(reviewed[done], @syllabus, week))
      }
    }

    if not is_covered[at] {
      spans.push(:passage(verdict.judge(passage, @syllabus, week)))
    } else if edit spans.last() is some(:instruction(written)) {
      written.add(passage.written)
    } else {
      spans.push(:instruction(passage.written))
    }
  }

  CheckedLine { spans, reviewed }
}

// Passes each line to `handle` with its number, as it's checked, so that only one is held at a
// time.
pub fn Course.check_lines(self, text: LessonText, handle: fn(Int, CheckedLine)) {
  for index, line in text.contents.lines() { handle(index + 1, @check_line(line, text.week)) }
}

pub fn Course.broken_words(self, text: LessonText) -> List<BrokenWord> {
  line_break.broken_words(@lexicon, @phrases, @syllabus, text.week, text.contents)
}
