// A stretch of text with all of its best divisions, and the questions that can be asked about them.
// There can be exponentially many, so a passage keeps only the segments that they're made of.

part proofs/passage

import ./piece { Piece, rejoined }

// A stretch of a passage that a best division leaves whole, in bytes, and the pieces it's read as.
// A phrase's parts stay in one segment, so no division can take some of them without the rest.
pub data Segment { start: Size, end: Size, pieces: List<Piece> }

// `segments` are sorted by where they start, and then by size. Each is part of a best division,
// and each run of them that goes from one end of the passage to the other is a best division.
pub type Passage { pub readonly written: Text, pub readonly segments: List<Segment> }
  claim @written.size > 0
  claim every segment in @segments { is_written_in(@written, segment) }
  claim are_sorted(@segments) and are_linked(@segments, @written.size)

pub spec fn is_written_in(text: [u8], segment: Segment) -> Bool {
  segment.start < segment.end <= text.size
    and text[segment.start..segment.end] == rejoined(segment.pieces)
    and every piece in segment.pieces { piece.written.size > 0 }
}

pub spec fn are_sorted(segments: [Segment]) -> Bool {
  every later in 0..segments.size {
    every earlier in 0..later { segments[earlier].start <= segments[later].start }
  }
}

// Each segment starts where another ends and ends where another starts, but for the two edges.
pub spec fn are_linked(segments: [Segment], size: Int) -> Bool {
  every segment in segments {
    (segment.start == 0 or any other in segments { other.end == segment.start })
      and (segment.end == size or any other in segments { other.start == segment.end })
  }
}

pub fn Passage.new(written: Str, take segments: List<Segment>) -> Passage {
  proved require written.size > 0
  proved require every segment in segments { is_written_in(written, segment) }
  proved require are_sorted(segments) and are_linked(segments, written.size)
  claim result.written == written and result.segments == old segments

  Passage { written, segments }
}

pub spec fn has_segment(segments: [Segment], start: Int, end: Int) -> Bool {
  any segment in segments { segment.start == start and segment.end == end }
}

pub spec fn Passage.has_piece(self, start: Int, end: Int) -> Bool {
  has_segment(@segments, start, end)
}

// `pieces` are those of segments that follow one another from byte `start` to byte `end`.
spec fn is_run(segments: [Segment], start: Int, end: Int, pieces: [Piece]) -> Bool {
  decreases pieces.size

  if pieces.is_empty() { return start == end }

  any first in segments {
    begins(first, start, pieces) and is_run(segments, first.end, end, pieces[first.pieces.size..])
  }
}

spec fn begins(segment: Segment, start: Int, pieces: [Piece]) -> Bool {
  segment.start == start
    and 0 < segment.pieces.size <= pieces.size
    and segment.pieces == pieces[..segment.pieces.size]
}

// Any list of pieces, for claims about all of a passage's divisions.
pub spec data Reading { pieces: List<Piece> }

// `pieces` is one of the passage's best divisions.
pub spec fn Passage.divides_into(self, pieces: [Piece]) -> Bool {
  is_run(@segments, 0, @written.size, pieces)
}

// Every one of the passage's best divisions has `word` as a whole piece.
pub spec fn Passage.always_has(self, word: Str) -> Bool {
  every reading: Reading {
    if @divides_into(reading.pieces) {
      any piece in reading.pieces { piece.word == word }
    }
  }
}

// Its divisions may still come out the same, once their phrases are read.
pub fn Passage.is_ambiguous(self) -> Bool { @segments.size > 1 }

spec fn is_placed(placed: [(Int, Int, Str)], word: Str) -> Bool {
  any it in placed { it.2 == word }
}

// Returns the words of all of the divisions' wanted pieces, by where they start and then by size.
pub fn Passage.words_where(self, is_wanted: fn(Piece) -> Bool) -> Set<Text> {
  claim every word: Text {
    result.has(word) == any segment in @segments {
      any piece in segment.pieces { piece.word == word and is_wanted(piece) }
    }
  }

  var placed = List<(Int, Int, Str)>()
  for index, segment in @segments {
    invariant every word: Text {
      is_placed(placed, word) == any done in @segments[..index] {
        any piece in done.pieces { piece.word == word and is_wanted(piece) }
      }
    }

    spec before = placed
    var start: Int = segment.start
    for at, piece in segment.pieces {
      invariant every word: Text {
        is_placed(placed, word)
          == (is_placed(before, word)
            or any done in segment.pieces[..at] { done.word == word and is_wanted(done) })
      }

      end = start + piece.written.size
      if is_wanted(piece) { placed.push((start, end, piece.word)) }
      start = end
    }
  }

  placed.sort()
  var words = Set<Text>()
  for at, (_, _, word) in placed {
    invariant every other: Text { words.has(other) == is_placed(placed[..at], other) }

    words.add(word)
  }

  words
}

// Which division to choose when several score the same.
pub type TieBreak = longest_first | shortest_first

fn TieBreak.rank(self, piece: Piece) -> Int {
  match self {
    :longest_first => -piece.written.size
    :shortest_first => piece.written.size
  }
}

// For each byte where a segment starts, returns the lowest score of the rest of the passage.
fn Passage.scores_from(self, score: fn(Piece) -> Int) -> List<Int> {
  claim result.size == @written.size + 1 and result[@written.size] == 0
  claim every segment in @segments {
    result[segment.start] <= segment.pieces.sum(score) + result[segment.end]
  }

  var score_from = List.filled(@written.size + 1, Int.max_value())
  score_from[@written.size] = 0
  for index, segment in reverse @segments {
    invariant score_from.size == @written.size + 1 and score_from[@written.size] == 0
    invariant every done in index..@segments.size {
      score_from[@segments[done].start]
        <= @segments[done].pieces.sum(score) + score_from[@segments[done].end]
    }

    total = segment.pieces.sum(score) + score_from[segment.end]
    score_from[segment.start] = min(score_from[segment.start], total)
  }

  score_from
}

// The pieces that a division has still to take from a segment, which ends at byte `end`.
type Remainder { pieces: [Piece], end: Size }

// Returns the one of the passage's best divisions whose pieces have the lowest total score.
pub fn Passage.lowest_scoring(self, tie_break: TieBreak, score: fn(Piece) -> Int) -> List<Piece> {
  claim rejoined(result) == @written.bytes
  claim every piece in result {
    any segment in @segments { segment.pieces.has(piece) }
  }

  claim @divides_into(result)
  claim every other: Reading {
    if @divides_into(other.pieces) { result.sum(score) <= other.pieces.sum(score) }
  }

  if @segments is [only] {
    proof only_segment_is_the_division(self)
    return only.pieces
  }

  // Different segments can begin with the same pieces, so a tie can't be broken where they start.
  // They're followed side by side, and each is dropped when it differs from the piece that's
  // chosen.
  score_from = @scores_from(score)
  prove every other: Reading {
    if @divides_into(other.pieces) { score_from[0] <= other.pieces.sum(score) }
  } by {
    score_is_lowest(self, score, score_from, 0, other.pieces)
  }

  var pieces = List<Piece>(), passed = 0
  var open: List<Remainder> = [Remainder { pieces: [], end: 0 }]
  loop {
    // Each open remainder takes the pieces so far on toward a division with the lowest score.
    invariant every it in open {
      it.end <= @written.size
        and is_run(@segments, 0, it.end, pieces + it.pieces)
        and (pieces + it.pieces).sum(score) + score_from[it.end] == score_from[0]
    }

    if open.first_where(it => it.pieces.is_empty()) is some(finished) {
      at = finished.end
      if at == @written.size {
        proof run_is_written(self, 0, at, pieces)
        proof run_has_only_segments(@segments, 0, at, pieces)
        return pieces
      }

      open.retain(it => not it.pieces.is_empty())
      while @segments.get(passed) is some(segment) and segment.start <= at {
        invariant every it in open {
          it.end <= @written.size
            and is_run(@segments, 0, it.end, pieces + it.pieces)
            and (pieces + it.pieces).sum(score) + score_from[it.end] == score_from[0]
        }

        passed += 1
        if segment.start == at
            and segment.pieces.sum(score) + score_from[segment.end] == score_from[at] {
          proof run_extends(@segments, 0, pieces, segment)
          open.push(Remainder { pieces: segment.pieces, end: segment.end })
        }
      }
    }

    chosen = open.min_by(it => tie_break.rank(it.pieces[0]))
      else panic("a segment starts wherever another ends")
    piece = copy chosen.pieces[0]
    open.retain(it => it.pieces[0] == piece)
    for edit it in open { it.pieces = it.pieces[1..] }
    pieces.push(piece)
  }
}

fn Passage.words_of_division(self, tie_break: TieBreak) -> Set<Text> {
  claim every word: Text {
    if @always_has(word) { result.has(word) }
  }

  pieces = @lowest_scoring(tie_break, _ => 0)
  Set.of(pieces.map(piece => piece.word))
}

fn Passage.cannot_avoid(self, word: Str) -> Bool {
  claim result == @always_has(word)

  fewest = @lowest_scoring(:longest_first, piece => if piece.word == word { 1 } else { 0 })
  fewest.any(piece => piece.word == word)
}

// Returns the words that the passage has however it's divided, as 要不|要 and 要|不要 both have 要.
pub fn Passage.certain_words(self) -> Set<Text> {
  claim every word: Text { result.has(word) == @always_has(word) }

  if @segments is [only] {
    proof only_segment_is_the_division(self)
    return Set.of(only.pieces.map(piece => piece.word))
  }

  // Each word takes a search, so those that one of two opposite divisions lacks are left out first.
  var words = @words_of_division(:longest_first)
  other = @words_of_division(:shortest_first)
  words.retain(word => other.has(word) and @cannot_avoid(word))
  words
}
