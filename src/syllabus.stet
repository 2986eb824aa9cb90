// Says when each word is taught, and so what students know in each week.

import ./characters
import ./plan { Plan }

// Weeks are numbered from 1, and what's known beforehand is taught in week 0.
pub type WeekNumber = Size
pub const before_course = 0

// The first week for each word and each character. `words` is in the order that they're taught.
pub type Syllabus { pub readonly words: Map<Text, WeekNumber>, characters: Map<Char, WeekNumber> }

// The rule that `Syllabus.knows` follows, in terms of the plan.
pub spec fn is_taught_by(plan: Plan, word: Str, week: Int) -> Bool {
  plan.known.has(word)
    or any at in 0..plan.weeks.size { at < week and plan.weeks[at].words.has(word) }
}

pub fn Syllabus.new(plan: Plan) -> Syllabus {
  claim every word: Text, week: WeekNumber {
    result.knows(word, week) == is_taught_by(plan, word, week)
  }

  var syllabus = Syllabus { words: Map(), characters: Map() }
  syllabus.teach(plan.known, before_course)
  for at, lesson in plan.weeks {
    invariant every _, taught in syllabus.words { taught <= at }
    invariant every word: Text, week: WeekNumber {
      syllabus.knows(word, week) == is_taught_by(plan, word, min(week, at))
    }

    syllabus.teach(lesson.words, at + 1)
  }

  syllabus
}

// A word that's taught again keeps its first week.
fn Syllabus.teach(edit self, words: [Text], week: WeekNumber) {
  claim every word: Text {
    @words.get(word)
      == if (old @words).has(word) or not words.has(word) {
        (old @words).get(word)
      } else {
        some(week)
      }
  }

  for word in words {
    if not @words.has(word) { @words[word] = week }
    for character in word.chars {
      if not @characters.has(character) { @characters[character] = week }
    }
  }
}

// A week's own vocabulary counts as known in its texts.
pub fn Syllabus.knows(self, word: Str, week: WeekNumber) -> Bool {
  @words.get(word) is some(taught) and taught <= week
}

// Returns the Chinese characters of `word` that aren't in any word that students know, once each.
pub fn Syllabus.unfamiliar_characters(self, word: Str, week: WeekNumber) -> List<Char> {
  var unfamiliar = List<Char>()
  for character in word.chars {
    is_familiar = @characters.get(character) is some(taught) and taught <= week
    if characters.is_chinese(character) and not is_familiar { unfamiliar.push_unique(character) }
  }

  unfamiliar
}
