// The dictionary's entries that the teacher has ruled to be only phrases, such as 看书.

import ./characters
import ./piece { Piece, rejoined }
import ./plan { Mistake, Phrase, PhraseFault, Plan, Problem, joined_chars }
import ./syllabus { is_taught_by }

pub type Phrases { parts_by_whole: Map<Text, List<Text>> }
  claim every whole, parts in @parts_by_whole { are_parts_of(whole, parts) }

spec fn are_parts_of(whole: Text, parts: [Text]) -> Bool {
  parts.size > 0
    and joined_chars(parts) == whole.chars.remaining()
    and every part in parts { part.chars.remaining().size > 0 and is_shorter(part, whole) }
}

spec fn is_shorter(part: Text, whole: Text) -> Bool { part.char_count() < whole.char_count() }

proof fn parts_spell_whole(phrase: Phrase) {
  claim are_parts_of(phrase.whole(), phrase.parts)

  prove every part in phrase.parts { part.chars.remaining().size > 0 }

  prove every at, part in phrase.parts { is_shorter(part, phrase.whole()) } by {
    prove phrase.parts == phrase.parts[..at] + [part] + phrase.parts[at + 1..]
  }
}

// The words that `word` is read as: itself, or if it's a phrase, those that its parts are read as.
spec fn Phrases.words_of(self, word: Text) -> [Text] {
  decreases (word.char_count() + 1, 0)

  parts = @parts_by_whole.get(word) else return [word]
  @words_of_parts(word, parts)
}

spec fn Phrases.words_of_parts(self, whole: Text, parts: [Text]) -> [Text] {
  require every part in parts { is_shorter(part, whole) }
  decreases (whole.char_count(), parts.size)

  last = parts.last() else return []
  @words_of_parts(whole, parts[..parts.size - 1]) + @words_of(last)
}

// `pieces` are what's written, read as one word or phrase.
pub spec fn Phrases.give(self, pieces: [Piece]) -> Bool {
  any whole: Piece {
    whole.written.bytes == rejoined(pieces) and pieces.map(it => it.word) == @words_of(whole.word)
  }
}

pub fn Phrases.empty() -> Phrases { Phrases { parts_by_whole: Map() } }

pub fn Phrases.has(self, word: Str) -> Bool { @parts_by_whole.has(word) }

// Says why `phrase` can't join the rulings that were made before it. `planned` has the plan's
// words.
fn Phrases.fault(self, phrase: Phrase, planned: Set<Text>, dictionary: Set<Text>) -> PhraseFault? {
  whole = phrase.whole()
  if planned.has(whole) { return :listed_as_word(whole) }
  if @parts_by_whole.get(whole) is some(earlier) and earlier != phrase.parts {
    return :differs_from(earlier)
  }

  unlisted = try phrase.parts.first_where(part => {
    part.char_count() > 1 and not dictionary.has(part) and not planned.has(part)
  })

  :unlisted_part(unlisted)
}

spec fn has_to_be_refused(plan: Plan, dictionary: Set<Text>, at: Int) -> Bool {
  0 <= at < plan.phrases.size and {
    phrase = plan.phrases[at]
    is_taught_by(plan, phrase.whole(), plan.weeks.size)
      or (any earlier in plan.phrases[..at] {
        earlier.whole() == phrase.whole() and earlier.parts != phrase.parts
      })
      or any part in phrase.parts {
        part.char_count() > 1
          and not dictionary.has(part)
          and not is_taught_by(plan, part, plan.weeks.size)
      }
  }
}

// Fails with the first of the plan's phrases that has to be refused.
pub fn Phrases.new(plan: Plan, dictionary: Set<Text>) -> Phrases {
  claim fails == any at in 0..plan.phrases.size { has_to_be_refused(plan, dictionary, at) }

  // The rulings are the plan's, and no others.
  claim if succeeds {
    every word: Text {
      result.has(word) == any phrase in plan.phrases { phrase.whole() == word }
    }
  }

  claim if succeeds {
    every phrase in plan.phrases { result.parts_by_whole.get(phrase.whole()) == phrase.parts }
  }

  planned = plan.words()
  var phrases = Phrases.empty()
  for at, phrase in plan.phrases {
    invariant every word: Text {
      phrases.has(word) == any done in plan.phrases[..at] { done.whole() == word }
    }

    invariant every done in plan.phrases[..at] {
      phrases.parts_by_whole.get(done.whole()) == done.parts
    }

    invariant every done in 0..at { not has_to_be_refused(plan, dictionary, done) }

    if phrases.fault(phrase, planned, dictionary) is some(fault) {
      problem: Problem = :bad_phrase(phrase.parts.join("+"), fault)
      fail Mistake { line_number: phrase.line_number, problem }
    }

    proof parts_spell_whole(phrase)
    phrases.parts_by_whole[phrase.whole()] = phrase.parts
  }

  phrases
}

// Replaces a phrase with its parts, and any of those that's a phrase with its own.
pub fn Phrases.read(self, take piece: Piece) -> List<Piece> {
  claim result.map(it => it.word) == @words_of((old piece).word)
  claim rejoined(result) == (old piece).written.bytes

  // What hasn't been ruled on is left as it is, so it still has to be taught.
  claim if not @has((old piece).word) { result == [old piece] }

  claim if (old piece).written.size > 0 {
    every it in result { it.written.size > 0 }
  }

  parts = @parts_by_whole.get(piece.word) else return [piece]
  var pieces = List<Piece>(), rest: Str = piece.written
  for at, part in parts {
    invariant rejoined(pieces) + rest.bytes == piece.written.bytes
    invariant characters.standard_chars(rest) == joined_chars(parts[at..])
    invariant at < parts.size or rest.is_empty()
    invariant pieces.map(it => it.word) == @words_of_parts(piece.word, parts[..at])
    invariant every it in pieces { it.written.size > 0 }

    prove joined_chars(parts[at..]) == part.chars.remaining() + joined_chars(parts[at + 1..])
    (written, after) = characters.cut_after(rest, part.char_count())
    prove characters.standard_chars(written) == part.chars.remaining()
    proof characters.chars_decide_text(Piece(written).word, part)
    pieces.append(@read(Piece(written)))
    rest = after
  }

  pieces
}
