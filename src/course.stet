// A whole course, with its files read.

import ./division
import ./lexicon { Lexicon }
import ./plan { Plan }
import ./syllabus { Syllabus, WeekNumber }
import ./verdict { Judgment }

pub data LessonText { week: WeekNumber, name: Text, contents: Text }

pub type Course {
  pub readonly plan: Plan,
  pub readonly texts: List<LessonText>,
  pub readonly syllabus: Syllabus,
  lexicon: Lexicon,
}

// Every week's vocabulary joins the dictionary, so a text is divided the same way in any week.
pub fn Course.new(take plan: Plan, dictionary: Set<Text>, take texts: List<LessonText>) -> Course {
  syllabus = Syllabus(plan)
  var lexicon = Lexicon.new()
  for word in dictionary { lexicon.add(word) }
  for word, _ in syllabus.words { lexicon.add(word) }
  Course { plan, texts, syllabus, lexicon }
}

pub fn Course.judge_line(self, line: Str, week: WeekNumber) -> List<Judgment> {
  division.passages(@lexicon, line).map(passage => verdict.judge(passage, @syllabus, week))
}
