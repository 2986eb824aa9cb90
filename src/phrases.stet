// The dictionary's entries that the teacher has ruled to be only phrases, such as 看书.

import ./characters
import ./piece { Piece }
import ./plan { Mistake, Phrase, PhraseFault, Plan, Problem }
import ./syllabus { Syllabus }

pub type Phrases { parts_by_whole: Map<Text, List<Text>> }

pub fn Phrases.empty() -> Phrases { Phrases { parts_by_whole: Map() } }

pub fn Phrases.has(self, word: Str) -> Bool { @parts_by_whole.has(word) }

// Says why `phrase` can't join the rulings that were made before it.
fn Phrases.fault(self, phrase: Phrase, syllabus: Syllabus, dictionary: Set<Text>) -> PhraseFault? {
  whole = phrase.whole()
  if syllabus.words.has(whole) { return :listed_as_word(whole) }
  if @parts_by_whole.get(whole) is some(earlier) and earlier != phrase.parts {
    return :differs_from(earlier)
  }

  unlisted = try phrase.parts.first_where(part => {
    part.char_count() > 1 and not dictionary.has(part) and not syllabus.words.has(part)
  })

  :unlisted_part(unlisted)
}

// Fails with the first of the plan's phrases that has to be refused.
pub fn Phrases.new(plan: Plan, dictionary: Set<Text>) -> Phrases {
  syllabus = Syllabus(plan)
  var phrases = Phrases.empty()
  for phrase in plan.phrases {
    if phrases.fault(phrase, syllabus, dictionary) is some(fault) {
      problem: Problem = :bad_phrase(phrase.parts.join("+"), fault)
      fail Mistake { line_number: phrase.line_number, problem }
    }

    phrases.parts_by_whole[phrase.whole()] = phrase.parts
  }

  phrases
}

// Replaces a phrase with its parts, and any of those that's a phrase with its own.
pub fn Phrases.read(self, take piece: Piece) -> List<Piece> {
  parts = @parts_by_whole.get(piece.word) else return [piece]
  var pieces = List<Piece>(), rest: Str = piece.written
  for part in parts {
    (written, after) = characters.cut_after(rest, part.char_count())
    pieces.append(@read(Piece(written)))
    rest = after
  }

  pieces
}
