// Checks a course, and writes what the teacher reads.

import printf
import ./course { CheckedLine, Course, LessonText }
import ./marking
import ./review { Gap, Sightings, Usage }
import ./span { Span }
import ./syllabus
import ./verdict { Verdict }

// `max_gap` is how many weeks in a row a taught word may go unused.
pub data Settings { max_gap: Size, shows_all_lines: Bool = false }
pub data Report { text: Text, has_findings: Bool }

type Draft {
  settings: Settings,
  text: Text = "",
  usage: Usage,
  untaught_count: Int = 0,
  uncertain_count: Int = 0,
}

// A terminal would act on a lesson's control characters, so all but tabs are replaced.
pub fn printable_line(line: Str) -> Text {
  line.split('\t').map(part => printf.replace_control_chars(part)).join("\t") + "\n"
}

fn Draft.add_line(edit self, line: Str) { @text.add(printable_line(line)) }

fn count_passages(spans: [Span], verdict: Verdict) -> Int {
  spans.count(span => span is :passage(judgment) and judgment.verdict == verdict)
}

fn Draft.add_text(edit self, course: Course, text: LessonText) {
  course.check_lines(text, (line_number, checked) => {
    CheckedLine { spans, passages } = take checked
    for passage in passages { @usage.record(passage, text.week) }

    (untaught, uncertain) = (count_passages(spans, :untaught), count_passages(spans, :uncertain))
    @untaught_count += untaught
    @uncertain_count += uncertain
    if untaught + uncertain == 0 and not @settings.shows_all_lines { return }

    @add_line("  {text.place(line_number)}: {marking.marked_line(spans)}")
    for note in marking.notes(spans, course.syllabus, text.week) { @add_line("    {note}") }
  })
}

fn Draft.add_week(edit self, course: Course, week: Size, title: Str) {
  @add_line(if title.is_empty() { "Week {week}" } else { "Week {week}: {title}" })
  texts = course.texts.filter(text => text.week == week)
  size_before = @text.size
  for text in texts { @add_text(course, text) }
  if @text.size == size_before {
    @add_line(if texts.is_empty() { "  No texts." } else { "  Every word is known." })
  }

  @add_line("")
}

fn describe(gap: Gap) -> Text {
  if gap.first == gap.last { "week {gap.first}" } else { "weeks {gap.first}-{gap.last}" }
}

// Points out the weeks in `gaps` that may use the word after all.
fn possible_uses(sightings: Sightings, gaps: [Gap]) -> Text {
  weeks = sightings.possible.filter(week => gaps.any(gap => gap.first <= week <= gap.last))
  if weeks.is_empty() { return "" }

  list = weeks.map(week => "week {week}").join(", ")
  " (possibly used in {list}, where the text divides more than one way)"
}

// A line for each word that needs review. No word is in both lists.
type Neglected { never_again: List<Text> = [], overdue: List<Text> = [] }

fn neglected_words(course: Course, usage: Usage, max_gap: Size) -> Neglected {
  last_week = course.plan.weeks.size
  var neglected = Neglected {}
  for word, taught in course.syllabus.words {
    if taught == syllabus.before_course { continue }

    sightings = usage.sightings(word)
    if review.is_never_again(taught, sightings.certain, last_week) {
      rest = Gap { first: min(taught + 1, last_week), last: last_week }
      neglected.never_again.push(
        "{word}: taught in week {taught}{possible_uses(sightings, [rest])}"
      )
    } else {
      gaps = review.long_gaps(taught, sightings.certain, last_week, max_gap)
      if gaps.is_empty() { continue }

      weeks = gaps.map(gap => describe(gap)).join(", ") + possible_uses(sightings, gaps)
      neglected.overdue.push("{word}: taught in week {taught}, unused in {weeks}")
    }
  }

  neglected
}

fn Draft.add_section(edit self, heading: Str, lines: [Text]) {
  if lines.is_empty() { return }

  @add_line(heading)
  for line in lines { @add_line("  {line}") }
  @add_line("")
}

pub fn check(course: Course, settings: Settings) -> Report {
  var draft = Draft { settings, usage: Usage.new() }
  for at, week in course.plan.weeks { draft.add_week(course, at + 1, week.title) }

  Neglected { never_again, overdue } = neglected_words(course, draft.usage, settings.max_gap)
  draft.add_section("Never used again", never_again)
  draft.add_section("More than {settings.max_gap.with_noun("week")} without review", overdue)

  counts = [draft.untaught_count, draft.uncertain_count, never_again.size, overdue.size]
  draft.add_line("Passages: {counts[0]} untaught, {counts[1]} uncertain.")
  draft.add_line("Taught words: {counts[2]} never used again, {counts[3]} too long without review.")
  Report { text: draft.text, has_findings: counts.any(count => count > 0) }
}
