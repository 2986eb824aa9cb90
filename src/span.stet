// The parts of a line as the report shows them, and for claims, how they follow from its passages.

import ./passage { Passage }
import ./piece { rejoined }
import ./syllabus { Syllabus, WeekNumber }
import ./verdict { Judgment }

pub type Span = instruction(Text) | passage(Judgment)

pub spec fn Span.written(self) -> [u8] {
  match self {
    :instruction(text) => text.bytes
    :passage(judgment) => rejoined(judgment.division)
  }
}

// `spans` are what the report has to show for `passages` in `week`. `is_covered` says which of the
// passages are in an instruction.
pub spec fn are_spans_of(
  spans: [Span],
  passages: [Passage],
  is_covered: [Bool],
  syllabus: Syllabus,
  week: WeekNumber,
) -> Bool {
  if is_covered.size < passages.size { return false }

  end_together = start_together(spans, spans.size, passages, passages.size)

  // Each passage that isn't in an instruction keeps its place, and is judged as usual.
  miss_nothing = every at, passage in passages {
    is_covered[at] or any index, span in spans {
      start_together(spans, index, passages, at) and span.judges(passage, syllabus, week)
    }
  }

  // No other passage is judged.
  add_nothing = every index, span in spans {
    span is :instruction(_) or any at, passage in passages {
      not is_covered[at]
        and start_together(spans, index, passages, at)
        and span.judges(passage, syllabus, week)
    }
  }

  // Braces are never empty, and open only at a passage that's in an instruction.
  need_their_braces = every index, span in spans {
    if span is :instruction(text) {
      text.size > 0 and any at in 0..passages.size {
        is_covered[at] and start_together(spans, index, passages, at)
      }
    }
  }

  // Instructions that overlap or touch come out as one.
  join_instructions = every index in 1..spans.size {
    spans[index - 1] is :passage(_) or spans[index] is :passage(_)
  }

  end_together and miss_nothing and add_nothing and need_their_braces and join_instructions
}

// As much of the line stands before `spans[index]` as before `passages[at]`.
spec fn start_together(spans: [Span], index: Int, passages: [Passage], at: Int) -> Bool {
  0 <= index <= spans.size
    and 0 <= at <= passages.size
    and spans[..index].sum(it => it.written().size) == passages[..at].sum(it => it.written.size)
}

spec fn Span.judges(self, passage: Passage, syllabus: Syllabus, week: WeekNumber) -> Bool {
  self is :passage(judgment) and identical(judgment, verdict.judge(passage, syllabus, week))
}
