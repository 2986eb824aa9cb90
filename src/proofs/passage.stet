// Why each of a passage's segments is in a division, and why the lowest score is found.
part of passage

// Returns the segment that a run begins with.
spec fn first_of_run(segments: [Segment], start: Int, end: Int, pieces: [Piece]) -> Segment? {
  segments.first_where(it => {
    begins(it, start, pieces) and is_run(segments, it.end, end, pieces[it.pieces.size..])
  })
}

proof fn run_extends(segments: [Segment], start: Int, pieces: [Piece], last: Segment) {
  require segments.has(last), last.pieces.size > 0, is_run(segments, start, last.start, pieces)
  claim is_run(segments, start, last.end, pieces + last.pieces)
  decreases pieces.size

  if first_of_run(segments, start, last.start, pieces) is some(first) {
    run_extends(segments, first.end, pieces[first.pieces.size..], last)
  }
}

proof fn score_is_lowest(
  passage: Passage,
  score: fn(Piece) -> Int,
  score_from: [Int],
  at: Int,
  pieces: [Piece],
) {
  require score_from.size == passage.written.size + 1, score_from[passage.written.size] == 0
  require 0 <= at <= passage.written.size
  require every segment in passage.segments {
    score_from[segment.start] <= segment.pieces.sum(score) + score_from[segment.end]
  }

  claim if is_run(passage.segments, at, passage.written.size, pieces) {
    score_from[at] <= pieces.sum(score)
  }

  decreases pieces.size

  if first_of_run(passage.segments, at, passage.written.size, pieces) is some(first) {
    score_is_lowest(passage, score, score_from, first.end, pieces[first.pieces.size..])
  }
}

// Returns a run of segments from the start of the passage to byte `at`.
spec fn run_to(passage: Passage, at: Int) -> [Piece] {
  decreases at

  last = passage.segments.first_where(it => it.end == at) else return []
  run_to(passage, last.start) + last.pieces
}

proof fn run_to_is_a_run(passage: Passage, at: Int) {
  require at == 0 or any it in passage.segments { it.end == at }
  claim is_run(passage.segments, 0, at, run_to(passage, at))
  decreases at

  if passage.segments.first_where(it => it.end == at) is some(last) {
    run_to_is_a_run(passage, last.start)
    run_extends(passage.segments, 0, run_to(passage, last.start), last)
  }
}

// Extends a run from the start of the passage to byte `at`, on to the passage's end.
proof fn extend_to_end(passage: Passage, at: Int, pieces: [Piece], piece: Piece) {
  require at == passage.written.size or any it in passage.segments { it.start == at }
  require is_run(passage.segments, 0, at, pieces), pieces.has(piece)
  claim any reading: Reading {
    passage.divides_into(reading.pieces) and reading.pieces.has(piece)
  }

  decreases passage.written.size - at

  if passage.segments.first_where(it => it.start == at) is some(next) {
    run_extends(passage.segments, 0, pieces, next)
    extend_to_end(passage, next.end, pieces + next.pieces, piece)
  }
}

pub proof fn piece_is_in_a_division(passage: Passage, segment: Segment, piece: Piece) {
  require passage.segments.has(segment), segment.pieces.has(piece)
  claim any reading: Reading {
    passage.divides_into(reading.pieces) and reading.pieces.has(piece)
  }

  // The division is a run up to the segment, the segment, and a run on from it.
  run_to_is_a_run(passage, segment.start)
  run_extends(passage.segments, 0, run_to(passage, segment.start), segment)
  extend_to_end(passage, segment.end, run_to(passage, segment.start) + segment.pieces, piece)
}

pub proof fn run_has_only_segments(segments: [Segment], start: Int, end: Int, pieces: [Piece]) {
  require is_run(segments, start, end, pieces)
  claim every piece in pieces {
    any segment in segments { segment.pieces.has(piece) }
  }

  decreases pieces.size

  if first_of_run(segments, start, end, pieces) is some(first) {
    run_has_only_segments(segments, first.end, end, pieces[first.pieces.size..])
  }
}

proof fn run_is_written(passage: Passage, start: Int, end: Int, pieces: [Piece]) {
  require 0 <= start <= passage.written.size, is_run(passage.segments, start, end, pieces)
  claim start <= end <= passage.written.size
    and rejoined(pieces) == passage.written.bytes[start..end]
  decreases pieces.size

  if first_of_run(passage.segments, start, end, pieces) is some(first) {
    run_is_written(passage, first.end, end, pieces[first.pieces.size..])
  }
}

proof fn only_segment_is_the_division(passage: Passage) {
  require passage.segments.size == 1
  claim passage.divides_into(Reading { pieces: passage.segments[0].pieces }.pieces)
  claim every reading: Reading {
    passage.divides_into(reading.pieces) == (reading.pieces == passage.segments[0].pieces)
  }
}
