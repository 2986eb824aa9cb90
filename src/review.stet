// Finds taught words that never come up again, or go too long without review.

import ./division { Passage }
import ./syllabus { WeekNumber }

// The weeks whose texts use a word. A use is only possible if the word is in a passage that divides
// more than one way, and that isn't counted as review.
pub data Sightings { certain: Set<WeekNumber> = Set(), possible: Set<WeekNumber> = Set() }

pub type Usage { by_word: Map<Text, Sightings> }

pub fn Usage.new() -> Usage { Usage { by_word: Map() } }

pub fn Usage.record(edit self, passage: Passage, week: WeekNumber) {
  for candidate in passage.candidates {
    edit sightings = @by_word.get_or_insert(candidate.piece.word, Sightings {})
    if passage.is_ambiguous() { sightings.possible.add(week) } else { sightings.certain.add(week) }
  }
}

pub fn Usage.sightings(self, word: Str) -> Sightings { @by_word.get(word) else Sightings {} }

// A run of weeks, including both ends, in which no text uses a word.
pub data Gap { first: Int, last: Int }

// `used` has the weeks whose texts use the word. The last week has no later one, so its words only
// have to be used in that week.
pub fn is_never_again(taught: WeekNumber, used: Set<WeekNumber>, last_week: WeekNumber) -> Bool {
  claim if taught < last_week {
    result == every week in used { week <= taught }
  }

  claim if taught == last_week {
    result == every week in used { week < taught }
  }

  not used.any(week => week > taught or week == last_week)
}

// Returns each run of more than `max_gap` weeks without a use, between the week that teaches the
// word and the end of the course.
pub fn long_gaps(
  taught: WeekNumber,
  used: Set<WeekNumber>,
  last_week: WeekNumber,
  max_gap: Size,
) -> List<Gap> {
  // No false alarms: each gap is too long, and really has no use.
  claim every gap in result {
    taught < gap.first and gap.last <= last_week and gap.last - gap.first + 1 > max_gap
  }

  claim every gap in result {
    every week in used { week < gap.first or week > gap.last }
  }

  // None is missed: any run that's too long has a use in it, or is inside a gap.
  claim every first: Int, last: Int {
    if taught < first and last <= last_week and last - first + 1 > max_gap {
      (any week in used { first <= week <= last })
        or any gap in result { gap.first <= first and last <= gap.last }
    }
  }

  var gaps = List<Gap>(), last_seen: Int = taught
  for week in taught + 1..last_week + 1 {
    if used.has(week) {
      if week - last_seen - 1 > max_gap { gaps.push(Gap { first: last_seen + 1, last: week - 1 }) }
      last_seen = week
    }
  }

  if last_week - last_seen > max_gap { gaps.push(Gap { first: last_seen + 1, last: last_week }) }
  gaps
}
