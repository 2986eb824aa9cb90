// Finds all of the best ways to divide a text into words. The best have the fewest pieces, and
// among those, the fewest unlisted characters.
//
// There can be exponentially many, so they're never listed. The text is cut wherever they all cut
// it, and each passage between two cuts keeps the pieces that any of them uses.

import ./characters { Glyph }
import ./lexicon { Lexicon }

pub type Kind =
  | listed       // a word in the lexicon
  | unlisted     // a Chinese character that's left over, and isn't a word in the lexicon
  | not_chinese  // any other character that's left over, such as punctuation

// `word` is the standard spelling of what's `written`.
pub data Piece { written: Text, word: Text, kind: Kind }

// A piece, and its place in a passage, in bytes.
pub data Candidate { start: Size, piece: Piece }

fn Candidate.end(self) -> Int { @start + @piece.written.size }

// `candidates` are sorted by where they start, and then by size. Each is part of a best division,
// and each run of them that goes from one end of the passage to the other is a best division.
pub data Passage { written: Text, candidates: List<Candidate> }

pub fn Passage.is_ambiguous(self) -> Bool { @candidates.size > 1 }

type Cost { pieces: Int, unlisted: Int }
Cost is Ordered

fn Cost.with_piece(self, kind: Kind) -> Cost {
  Cost { pieces: @pieces + 1, unlisted: @unlisted + if kind is :unlisted { 1 } else { 0 } }
}

// A piece that could start at some glyph. `next` is the index of the glyph after it.
type Step { next: Size, word: Text, kind: Kind }

// Returns the steps that could start at glyph `at`, shortest first. There's always at least one.
fn steps_from(lexicon: Lexicon, glyphs: [Glyph], at: Size) -> List<Step> {
  var steps = lexicon.matches(glyphs[at..])
    .map(found => Step { next: at + found.glyph_count, word: found.word, kind: :listed })
  if not steps.any(step => step.next == at + 1) {
    character = glyphs[at].standard
    kind: Kind = if characters.is_chinese(character) { :unlisted } else { :not_chinese }
    steps.insert(0, Step { next: at + 1, word: "{character}", kind })
  }

  steps
}

// For each glyph, returns the steps that begin a best division of the text from there on.
fn best_steps(lexicon: Lexicon, glyphs: [Glyph]) -> List<List<Step>> {
  var cost_from = List.filled(glyphs.size + 1, Cost { pieces: 0, unlisted: 0 })
  var best = List.filled(glyphs.size, List<Step>())
  for at in reverse 0..glyphs.size {
    var steps = steps_from(lexicon, glyphs, at)
    lowest = steps.map(step => cost_from[step.next].with_piece(step.kind)).min()
      else panic("some step starts at every glyph")
    steps.retain(step => cost_from[step.next].with_piece(step.kind) == lowest)
    cost_from[at] = lowest
    best[at] = steps
  }

  best
}

pub fn passages(lexicon: Lexicon, text: Str) -> List<Passage> {
  glyphs = characters.glyphs(text)
  best = best_steps(lexicon, glyphs)

  // A glyph is reached if a best division of the whole text has a piece that starts there.
  var is_reached = List.filled(glyphs.size + 1, false), furthest = 0
  is_reached[0] = true

  var found = List<Passage>(), passage_start = 0, candidates = List<Candidate>()
  for at, glyph in glyphs {
    if is_reached[at] {
      for step in best[at] {
        written = text[glyph.start..glyphs[step.next - 1].end]
        piece = Piece { written, word: step.word, kind: step.kind }
        candidates.push(Candidate { start: glyph.start - passage_start, piece })
        is_reached[step.next] = true
        furthest = max(furthest, step.next)
      }
    }

    // No piece goes past this glyph, so every best division cuts after it.
    if furthest == at + 1 {
      written = text[passage_start..glyph.end]
      found.push(Passage { written, candidates: replace(edit candidates, []) })
      passage_start = glyph.end
    }
  }

  found
}

// Which division to choose when several score the same.
pub type TieBreak = longest_first | shortest_first

// Returns the one of the passage's best divisions whose pieces have the lowest total score.
pub fn Passage.lowest_scoring(self, tie_break: TieBreak, score: fn(Piece) -> Int) -> List<Piece> {
  // For each byte, the lowest score of the rest of the passage, and the candidate that begins it.
  var score_from = List.filled(@written.size + 1, 0)
  var choices = List<Size?>.filled(@written.size, none)
  for index, candidate in reverse @candidates {
    total = score(candidate.piece) + score_from[candidate.end()]
    is_better = choices[candidate.start] is none or total < score_from[candidate.start]
    wins_tie = total == score_from[candidate.start] and tie_break is :shortest_first
    if is_better or wins_tie {
      score_from[candidate.start] = total
      choices[candidate.start] = index
    }
  }

  var pieces = List<Piece>(), at = 0
  while at < @written.size {
    index = choices[at] else panic("a candidate starts wherever another ends")
    pieces.push(@candidates[index].piece)
    at = @candidates[index].end()
  }

  pieces
}
