// Says when each word is taught, and so what students know in each week.

import ./characters
import ./plan { Plan }

// Weeks are numbered from 1, and what's known beforehand is taught in week 0.
pub type WeekNumber = Size
pub const before_course = 0

// The first week for each word and each character. `words` is in the order that they're taught.
pub type Syllabus { pub readonly words: Map<Text, WeekNumber>, characters: Map<Char, WeekNumber> }

// The rule that `Syllabus.knows` follows, in terms of the plan.
pub spec fn is_taught_by(plan: Plan, word: Str, week: Int) -> Bool {
  plan.known.has(word)
    or any at in 0..plan.weeks.size { at < week and plan.weeks[at].words.has(word) }
}

spec fn is_in_a_word(words: [Text], character: Char) -> Bool {
  any word in words { word.chars.remaining().has(character) }
}

// The rule that `Syllabus.is_familiar` follows: some word that has the character has been taught.
pub spec fn is_seen_by(plan: Plan, character: Char, week: Int) -> Bool {
  is_in_a_word(plan.known, character)
    or any at in 0..plan.weeks.size { at < week and is_in_a_word(plan.weeks[at].words, character) }
}

pub fn Syllabus.new(plan: Plan) -> Syllabus {
  claim every word: Text, week: WeekNumber {
    result.knows(word, week) == is_taught_by(plan, word, week)
  }

  claim every word: Text {
    result.words.has(word) == is_taught_by(plan, word, plan.weeks.size)
  }

  claim every character: Char, week: WeekNumber {
    result.is_familiar(character, week) == is_seen_by(plan, character, week)
  }

  var syllabus = Syllabus { words: Map(), characters: Map() }
  syllabus.teach(plan.known, before_course)
  for at, lesson in plan.weeks {
    invariant every _, taught in syllabus.words { taught <= at }
    invariant every word: Text, week: WeekNumber {
      syllabus.knows(word, week) == is_taught_by(plan, word, min(week, at))
    }

    invariant every _, taught in syllabus.characters { taught <= at }
    invariant every character: Char, week: WeekNumber {
      syllabus.is_familiar(character, week) == is_seen_by(plan, character, min(week, at))
    }

    syllabus.teach(lesson.words, at + 1)
  }

  syllabus
}

// A word that's taught again keeps its first week.
fn Syllabus.teach(edit self, words: [Text], week: WeekNumber) {
  claim every word: Text {
    @words.get(word)
      == if (old @words).has(word) or not words.has(word) {
        (old @words).get(word)
      } else {
        some(week)
      }
  }

  claim every character: Char {
    @characters.get(character)
      == if (old @characters).has(character) or not is_in_a_word(words, character) {
        (old @characters).get(character)
      } else {
        some(week)
      }
  }

  for word in words {
    if not @words.has(word) { @words[word] = week }
    @introduce_characters(word, week)
  }
}

fn Syllabus.introduce_characters(edit self, word: Str, week: WeekNumber) {
  claim every character: Char {
    @characters.get(character)
      == if (old @characters).has(character) or not word.chars.remaining().has(character) {
        (old @characters).get(character)
      } else {
        some(week)
      }
  }

  spec written = word.chars.remaining()
  spec var done = 0
  for character in word.chars {
    invariant 0 <= done <= written.size and _rest.chars.remaining() == written[done..]
    invariant every other: Char {
      @characters.get(other)
        == if (old @characters).has(other) or not written[..done].has(other) {
          (old @characters).get(other)
        } else {
          some(week)
        }
    }

    spec done += 1
    if not @characters.has(character) { @characters[character] = week }
  }
}

// A week's own vocabulary counts as known in its texts.
pub fn Syllabus.knows(self, word: Str, week: WeekNumber) -> Bool {
  @words.get(word) is some(taught) and taught <= week
}

pub fn Syllabus.is_familiar(self, character: Char, week: WeekNumber) -> Bool {
  @characters.get(character) is some(taught) and taught <= week
}

// Returns the Chinese characters of `word` that aren't in any word that students know, once each.
pub fn Syllabus.unfamiliar_characters(self, word: Str, week: WeekNumber) -> List<Char> {
  claim every character: Char {
    result.has(character)
      == (word.chars.remaining().has(character)
        and characters.is_chinese(character)
        and not @is_familiar(character, week))
  }

  claim every character in result { result.count_of(character) == 1 }

  var unfamiliar = List<Char>()
  spec written = word.chars.remaining()
  spec var done = 0
  for character in word.chars {
    invariant 0 <= done <= written.size and _rest.chars.remaining() == written[done..]
    invariant every other: Char {
      unfamiliar.has(other)
        == (written[..done].has(other)
          and characters.is_chinese(other)
          and not @is_familiar(other, week))
    }

    spec done += 1
    if characters.is_chinese(character) and not @is_familiar(character, week) {
      unfamiliar.push_unique(character)
    }
  }

  unfamiliar
}
