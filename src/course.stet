// A whole course, with its files read.

import ./characters
import ./division { Passage }
import ./instructions { Instructions }
import ./lexicon { Lexicon }
import ./line_break { BrokenWord }
import ./phrases { Phrases }
import ./piece { rejoined }
import ./plan { Plan }
import ./syllabus { Syllabus, WeekNumber, is_seen_by, is_taught_by }
import ./verdict { Judgment }

pub data LessonText { week: WeekNumber, name: Text, contents: Text }

pub type Course {
  pub readonly plan: Plan,
  pub readonly texts: List<LessonText>,
  pub readonly syllabus: Syllabus,
  pub readonly instructions: Instructions,
  lexicon: Lexicon,
  phrases: Phrases,
}

// Every week's vocabulary joins the dictionary, so a text is divided the same way in any week.
pub fn Course.new(
  take plan: Plan,
  dictionary: Set<Text>,
  take phrases: Phrases,
  take texts: List<LessonText>,
) -> Course {
  claim result.plan == old plan and result.phrases == old phrases and result.texts == old texts

  // What students know in each week is what this plan has taught by then.
  claim every word: Text, week: WeekNumber {
    result.syllabus.knows(word, week) == is_taught_by(result.plan, word, week)
  }

  claim every character: Char, week: WeekNumber {
    result.syllabus.is_familiar(character, week) == is_seen_by(result.plan, character, week)
  }

  // Texts are divided by the dictionary's words and the plan's, whichever week they're in.
  claim every spelling: List<Char> {
    result.lexicon.has(spelling) == any word: Text {
      word.chars.remaining() == spelling
        and (dictionary.has(word) or is_taught_by(result.plan, word, result.plan.weeks.size))
    }
  }

  claim every spelling: List<Char> {
    result.instructions.has(spelling)
      == any listed in result.plan.instructions { listed.chars.remaining() == spelling }
  }

  syllabus = Syllabus(plan)
  var lexicon = Lexicon.new()
  prove every word: Text {
    syllabus.words.has(word) == is_taught_by(plan, word, plan.weeks.size)
  } by {
    prove syllabus.knows(word, plan.weeks.size) == is_taught_by(plan, word, plan.weeks.size)
    if syllabus.words.get(word) is some(week) { prove syllabus.knows(word, week) }
  }

  for word in dictionary {
    invariant every spelling: List<Char> {
      lexicon.has(spelling)
        == any added in dictionary { not _rest.has(added) and added.chars.remaining() == spelling }
    }

    lexicon.add(word)
  }

  for word, _ in syllabus.words {
    invariant every spelling: List<Char> {
      lexicon.has(spelling)
        == ((any added in dictionary { added.chars.remaining() == spelling })
          or any added, _ in syllabus.words {
            not _rest.has(added) and added.chars.remaining() == spelling
          })
    }

    lexicon.add(word)
  }

  instructions = Instructions(plan.instructions)
  Course { plan, texts, syllabus, lexicon, phrases, instructions }
}

pub fn Course.passages(self, line: Str) -> List<Passage> {
  division.passages(@lexicon, @phrases, line)
}

// A part of a line, as the report shows it.
pub type Span = instruction(Text) | passage(Judgment)

spec fn Span.written(self) -> [u8] {
  match self {
    :instruction(text) => text.bytes
    :passage(judgment) => rejoined(judgment.division)
  }
}

// Marks and notes go by `spans`. Review goes by `reviewed`, which are the passages of the whole
// line, so that an instruction can't change which words are used.
pub data CheckedLine { spans: List<Span>, reviewed: List<Passage> }

fn Course.judge(self, passages: [Passage], week: WeekNumber) -> List<Span> {
  claim result.flat_map(span => span.written())
    == passages.flat_map(passage => passage.written.bytes)

  passages.map(passage => Span.passage(verdict.judge(passage, @syllabus, week)))
}

pub fn Course.check_line(self, line: Str, week: WeekNumber) -> CheckedLine {
  spec text = characters.spelled(characters.glyphs(line))
  claim result.spans.flat_map(span => span.written()) == line.bytes

  // What goes unjudged is just the line's instructions.
  claim every written: Text {
    (any span in result.spans { span == :instruction(written) })
      == any stretch in @instructions.stretches(line) {
        stretch.role is :instruction and written.bytes == line.bytes[stretch.start..stretch.end]
      }
  }

  // What's outside braces is one of the whole line's passages, in its place and judged as usual.
  claim every index, span in result.spans {
    span is :instruction(_) or any at, passage in result.reviewed {
      result.spans[..index].sum(it => it.written().size)
          == result.reviewed[..at].sum(it => it.written.size)
        and span is :passage(judgment)
        and identical(judgment, verdict.judge(passage, @syllabus, week))
    }
  }

  // Instructions play no part in review, or in a line that has none.
  claim result.reviewed == division.passages(@lexicon, @phrases, line)
  claim if every at in 0..text.size { not @instructions.cover(text, at) } {
    result.spans.size == result.reviewed.size and every at, passage in result.reviewed {
      result.spans[at] is :passage(judgment)
        and identical(judgment, verdict.judge(passage, @syllabus, week))
    }
  }

  reviewed = @passages(line)
  stretches = @instructions.stretches(line)
  if not stretches.any(stretch => stretch.role is :instruction) {
    return CheckedLine { spans: @judge(reviewed, week), reviewed }
  }

  var spans = List<Span>()
  for at, stretch in stretches {
    invariant spans.flat_map(span => span.written())
      == stretches[..at].flat_map(done => line.bytes[done.start..done.end])

    invariant every other: Text {
      (any span in spans { span == :instruction(other) }) == any done in stretches[..at] {
        done.role is :instruction and other.bytes == line.bytes[done.start..done.end]
      }
    }

    written = line[stretch.start..stretch.end]
    if stretch.role is :instruction {
      spans.push(:instruction(written))
    } else {
      spans.append(@judge(@passages(written), week))
    }
  }

  CheckedLine { spans, reviewed }
}

pub fn Course.broken_words(self, text: LessonText) -> List<BrokenWord> {
  line_break.broken_words(@lexicon, @phrases, @syllabus, text.week, text.contents)
}
