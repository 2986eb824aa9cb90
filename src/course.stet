// A whole course, with its files read.

import ./division { Passage }
import ./lexicon { Lexicon }
import ./plan { Plan }
import ./syllabus { Syllabus, WeekNumber }

pub data LessonText { week: WeekNumber, name: Text, contents: Text }

pub type Course {
  pub readonly plan: Plan,
  pub readonly texts: List<LessonText>,
  pub readonly syllabus: Syllabus,
  lexicon: Lexicon,
}

// Every week's vocabulary joins the dictionary, so a text is divided the same way in any week.
pub fn Course.new(take plan: Plan, dictionary: Set<Text>, take texts: List<LessonText>) -> Course {
  syllabus = Syllabus(plan)
  var lexicon = Lexicon.new()
  for word in dictionary { lexicon.add(word) }
  for word, _ in syllabus.words { lexicon.add(word) }
  Course { plan, texts, syllabus, lexicon }
}

pub fn Course.passages(self, line: Str) -> List<Passage> { division.passages(@lexicon, line) }
