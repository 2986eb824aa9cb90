// Checks a course, and writes what the teacher reads.

import printf
import ./course { Course, LessonText }
import ./marking

pub data Report { text: Text, has_findings: Bool }

type Draft { text: Text = "", untaught_count: Int = 0, uncertain_count: Int = 0 }

// A terminal would act on a lesson's control characters, so all but tabs are replaced.
fn Draft.add_line(edit self, line: Str) {
  @text.add(line.split('\t').map(part => printf.replace_control_chars(part)).join("\t"))
  @text.push('\n')
}

fn Draft.add_text(edit self, course: Course, text: LessonText) {
  for index, line in text.contents.lines() {
    judgments = course.judge_line(line, text.week)
    @untaught_count += judgments.count(judgment => judgment.verdict is :untaught)
    @uncertain_count += judgments.count(judgment => judgment.verdict is :uncertain)
    if judgments.all(judgment => judgment.verdict is :known) { continue }

    @add_line("  {text.name}:{index + 1}: {marking.marked_line(judgments)}")
    for note in marking.notes(judgments, course.syllabus, text.week) { @add_line("    {note}") }
  }
}

fn Draft.add_week(edit self, course: Course, week: Size, title: Str) {
  @add_line(if title.is_empty() { "Week {week}" } else { "Week {week}: {title}" })
  texts = course.texts.filter(text => text.week == week)
  size_before = @text.size
  for text in texts { @add_text(course, text) }
  if @text.size == size_before {
    @add_line(if texts.is_empty() { "  No texts." } else { "  Every word is known." })
  }

  @add_line("")
}

pub fn check(course: Course) -> Report {
  var draft = Draft {}
  for at, week in course.plan.weeks { draft.add_week(course, at + 1, week.title) }

  untaught = draft.untaught_count.with_noun("untaught passage")
  uncertain = draft.uncertain_count.with_noun("uncertain passage")
  draft.add_line("{untaught}, {uncertain}.")
  Report { has_findings: draft.untaught_count + draft.uncertain_count > 0, text: draft.text }
}
