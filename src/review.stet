// Finds taught words that never come up again, or go too long without review.

import ./passage { Passage }
import ./syllabus { WeekNumber }

// The weeks whose texts use a word. A use is only possible if some of a passage's divisions have
// the word and others don't, and that isn't counted as review.
pub data Sightings { certain: Set<WeekNumber> = Set(), possible: Set<WeekNumber> = Set() }

pub type Usage { by_word: Map<Text, Sightings> }

pub spec fn Usage.is_certain(self, word: Str, week: WeekNumber) -> Bool {
  @by_word.get(word) is some(sightings) and sightings.certain.has(week)
}

pub fn Usage.new() -> Usage {
  claim every word: Text, week: WeekNumber { not result.is_certain(word, week) }

  Usage { by_word: Map() }
}

pub fn Usage.record(edit self, passage: Passage, week: WeekNumber) {
  // A passage is a use of the words that it has however it's divided, and no others. None is lost.
  claim every word: Text, used: WeekNumber {
    @is_certain(word, used)
      == ((old self).is_certain(word, used) or (used == week and passage.always_has(word)))
  }

  certain = passage.certain_words()
  for word in certain {
    invariant every other: Text, used: WeekNumber {
      @is_certain(other, used)
        == ((old self).is_certain(other, used)
          or (used == week and certain.has(other) and not _rest.has(other)))
    }

    @by_word.get_or_insert(word, Sightings {}).certain.add(week)
  }

  for segment in passage.segments {
    for piece in segment.pieces {
      if certain.has(piece.word) { continue }
      @by_word.get_or_insert(piece.word, Sightings {}).possible.add(week)
    }
  }
}

pub fn Usage.sightings(self, word: Str) -> Sightings {
  claim every week: WeekNumber { result.certain.has(week) == @is_certain(word, week) }

  @by_word.get(word) else Sightings {}
}

// A run of weeks, including both ends, in which no text uses a word.
pub data Gap { first: Int, last: Int }

// `used` has the weeks whose texts use the word. The last week has no later one, so its words only
// have to be used in that week.
pub fn is_never_again(taught: WeekNumber, used: Set<WeekNumber>, last_week: WeekNumber) -> Bool {
  claim if taught < last_week {
    result == every week in used { week <= taught }
  }

  claim if taught == last_week {
    result == every week in used { week < taught }
  }

  not used.any(week => week > taught or week == last_week)
}

// Returns each run of more than `max_gap` weeks without a use, between the week that teaches the
// word and the end of the course.
pub fn long_gaps(
  taught: WeekNumber,
  used: Set<WeekNumber>,
  last_week: WeekNumber,
  max_gap: Size,
) -> List<Gap> {
  // No false alarms: each gap is too long, and really has no use.
  claim every gap in result {
    taught < gap.first and gap.last <= last_week and gap.last - gap.first + 1 > max_gap
  }

  claim every gap in result {
    every week in used { week < gap.first or week > gap.last }
  }

  // None is missed: any run that's too long has a use in it, or is inside a gap.
  claim every first: Int, last: Int {
    if taught < first and last <= last_week and last - first + 1 > max_gap {
      (any week in used { first <= week <= last })
        or any gap in result { gap.first <= first and last <= gap.last }
    }
  }

  // They're in order, with a week between any two, so none is given twice and no two overlap.
  claim every later in 0..result.size {
    every earlier in 0..later { result[earlier].last + 1 < result[later].first }
  }

  // Each is the whole of its run.
  claim every gap in result {
    (gap.first == taught + 1 or any week in used { week == gap.first - 1 })
      and (gap.last == last_week or any week in used { week == gap.last + 1 })
  }

  var gaps = List<Gap>(), last_seen: Int = taught
  for week in taught + 1..last_week + 1 {
    if used.has(week) {
      if week - last_seen - 1 > max_gap { gaps.push(Gap { first: last_seen + 1, last: week - 1 }) }
      last_seen = week
    }
  }

  if last_week - last_seen > max_gap { gaps.push(Gap { first: last_seen + 1, last: last_week }) }
  gaps
}
