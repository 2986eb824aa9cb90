// Finds all of the best ways to divide a text into words. The best have the fewest pieces, and
// among those, the fewest unlisted characters.
//
// There can be exponentially many, so they're never listed. The text is cut wherever they all cut
// it, and each passage between two cuts keeps the pieces that any of them uses.

part proofs/division

import ./best_division { Division, divides, is_best, is_unlisted, may_be_piece, unlisted_count }
import ./characters { Glyph, spelled }
import ./lexicon { Lexicon }
import ./piece { Piece }

// A piece, and its place in a passage, in bytes.
pub data Candidate { start: Size, piece: Piece }

fn Candidate.end(self) -> Int { @start + @piece.written.size }

// `candidates` are sorted by where they start, and then by size. Each is part of a best division,
// and each run of them that goes from one end of the passage to the other is a best division.
pub type Passage { pub readonly written: Text, pub readonly candidates: List<Candidate> }
  claim every candidate in @candidates { is_written_at(@written, candidate.start, candidate.piece) }

spec fn is_written_at(text: [u8], start: Int, piece: Piece) -> Bool {
  0 <= start
    and piece.written.size > 0
    and start + piece.written.size <= text.size
    and text[start..start + piece.written.size] == piece.written.bytes
}

pub spec fn rejoined(pieces: [Piece]) -> [u8] { pieces.flat_map(piece => piece.written.bytes) }

pub fn Passage.is_ambiguous(self) -> Bool { @candidates.size > 1 }

type Cost { pieces: Int, unlisted: Int }
Cost is Ordered

fn Cost.with_piece(self, step: Step) -> Cost {
  Cost { pieces: @pieces + 1, unlisted: @unlisted + if step.is_unlisted { 1 } else { 0 } }
}

// A piece that could start at some glyph. `next` is the index of the glyph after it. It's unlisted
// if it's a Chinese character that's left over, and isn't a word in the lexicon.
type Step { next: Size, is_unlisted: Bool }

// There's always a step, and each moves forward without leaving the text.
spec fn are_steps_from(steps: [Step], at: Int, glyph_count: Int) -> Bool {
  steps.size > 0 and every step in steps { at < step.next <= glyph_count }
}

spec fn leads_to(steps: [Step], next: Int) -> Bool {
  any step in steps { step.next == next }
}

// `ends` goes from glyph `at` to the end of the text, by the steps that `best` has for each glyph.
spec fn follows(best: [List<Step>], at: Int, ends: [Int]) -> Bool {
  next = ends.first() else return at == best.size
  0 <= at < best.size and leads_to(best[at], next) and follows(best, next, ends[1..])
}

// Returns the steps that could start at glyph `at`, shortest first.
fn steps_from(lexicon: Lexicon, glyphs: [Glyph], at: Size) -> List<Step> {
  claim are_steps_from(result, at, glyphs.size)
  claim every next: Int {
    leads_to(result, next) == may_be_piece(lexicon, spelled(glyphs), at, next)
  }

  claim every step in result {
    step.is_unlisted == is_unlisted(lexicon, spelled(glyphs), at, step.next)
  }

  prove every next in at + 1..=glyphs.size {
    spelled(glyphs[at..][..next - at]) == spelled(glyphs)[at..next]
  }

  sizes = lexicon.word_sizes(glyphs[at..])
  var steps = sizes.map(size => Step { next: at + size, is_unlisted: false })
  prove every next in at + 1..=glyphs.size {
    leads_to(steps, next) == lexicon.has(spelled(glyphs)[at..next])
  } by {
    prove sizes.has(next - at) == lexicon.has(spelled(glyphs)[at..next])
  }

  if not steps.any(step => step.next == at + 1) {
    steps.insert(0, Step { next: at + 1, is_unlisted: characters.is_chinese(glyphs[at].standard) })
  }

  steps
}

// For each glyph, returns the steps that begin a best division of the text from there on.
fn best_steps(lexicon: Lexicon, glyphs: [Glyph]) -> List<List<Step>> {
  claim result.size == glyphs.size
  claim every at in 0..glyphs.size { are_steps_from(result[at], at, glyphs.size) }
  claim every division: Division {
    follows(result, 0, division.ends) == is_best(lexicon, spelled(glyphs), division.ends)
  }

  var cost_from = List.filled(glyphs.size + 1, Cost { pieces: 0, unlisted: 0 })
  var best = List.filled(glyphs.size, List<Step>())
  for at in reverse 0..glyphs.size {
    invariant are_settled(lexicon, spelled(glyphs), cost_from, best, at)
    invariant every from in at..glyphs.size { are_steps_from(best[from], from, glyphs.size) }

    spec before = cost_from
    var steps = steps_from(lexicon, glyphs, at)
    lowest = steps.map(step => cost_from[step.next].with_piece(step)).min()
      else panic("some step starts at every glyph")
    steps.retain(step => cost_from[step.next].with_piece(step) == lowest)
    cost_from[at] = lowest
    prove is_settled(lexicon, spelled(glyphs), cost_from, steps, at)
    prove every later in at + 1..glyphs.size {
      is_settled(lexicon, spelled(glyphs), cost_from, best[later], later)
    } by {
      prove is_settled(lexicon, spelled(glyphs), before, best[later], later)
    }

    best[at] = steps
  }

  prove every division: Division {
    follows(best, 0, division.ends) == is_best(lexicon, spelled(glyphs), division.ends)
  } by {
    settled_steps_are_best(lexicon, spelled(glyphs), cost_from, best, division.ends)
  }

  best
}

// Returns the passage that's `written` from byte `offset` of the text. `steps` has the steps of the
// best divisions within it, each with the index of the glyph that it starts at.
fn passage_of(written: Str, offset: Size, glyphs: [Glyph], steps: [(Size, Step)]) -> Passage {
  claim result.written == written

  var candidates = List<Candidate>()
  for (at, step) in steps {
    start = glyphs[at].start - offset
    end = glyphs[step.next - 1].end - offset
    if end <= start { panic("a step covers at least one glyph") }
    candidates.push(Candidate { start, piece: Piece(written[start..end]) })
  }

  Passage { written, candidates }
}

pub fn passages(lexicon: Lexicon, text: Str) -> List<Passage> {
  claim result.flat_map(passage => passage.written.bytes) == text.bytes

  glyphs = characters.glyphs(text)
  best = best_steps(lexicon, glyphs)

  // A glyph is reached if a best division of the whole text has a piece that starts there.
  var is_reached = List.filled(glyphs.size + 1, false), furthest = 0
  is_reached[0] = true

  var found = List<Passage>(), start: Size = 0, steps = List<(Size, Step)>()
  for at, glyph in glyphs {
    invariant at <= furthest <= glyphs.size and is_reached[furthest]
    invariant start <= text.size
    invariant found.flat_map(passage => passage.written.bytes) == text.bytes[..start]
    invariant if furthest == at {
      start == if at == 0 { 0 } else { glyphs[at - 1].end }
    }

    if is_reached[at] {
      for step in best[at] {
        steps.push((at, step))
        is_reached[step.next] = true
        furthest = max(furthest, step.next)
      }
    }

    // No piece goes past this glyph, so every best division cuts after it.
    if furthest == at + 1 {
      found.push(passage_of(text[start..glyph.end], start, glyphs, steps))
      steps.clear()
      start = glyph.end
    }
  }

  found
}

// Which division to choose when several score the same.
pub type TieBreak = longest_first | shortest_first

// Returns the one of the passage's best divisions whose pieces have the lowest total score.
pub fn Passage.lowest_scoring(self, tie_break: TieBreak, score: fn(Piece) -> Int) -> List<Piece> {
  claim rejoined(result) == @written.bytes
  claim every piece in result {
    any candidate in @candidates { candidate.piece == piece }
  }

  // For each byte, the lowest score of the rest of the passage, and the candidate that begins it.
  var score_from = List.filled(@written.size + 1, 0)
  var choices = List<Size?>.filled(@written.size, none)
  for index, candidate in reverse @candidates {
    invariant every start, choice in choices {
      if choice is some(chosen) {
        chosen < @candidates.size and @candidates[chosen].start == start
      }
    }

    total = score(candidate.piece) + score_from[candidate.end()]
    is_better = choices[candidate.start] is none or total < score_from[candidate.start]
    wins_tie = total == score_from[candidate.start] and tie_break is :shortest_first
    if is_better or wins_tie {
      score_from[candidate.start] = total
      choices[candidate.start] = index
    }
  }

  var pieces = List<Piece>(), at = 0
  while at < @written.size {
    // The pieces so far rejoin into the part of the passage that's been passed.
    invariant 0 <= at <= @written.size and rejoined(pieces) == @written.bytes[..at]

    index = choices[at] else panic("a candidate starts wherever another ends")
    pieces.push(@candidates[index].piece)
    at = @candidates[index].end()
  }

  pieces
}
