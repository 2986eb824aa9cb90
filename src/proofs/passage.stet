// Why each of a passage's candidates is in a division, and why the lowest score is found.
part of division

spec fn are_sorted(candidates: [Candidate]) -> Bool {
  every later in 0..candidates.size {
    every earlier in 0..later { candidates[earlier].start <= candidates[later].start }
  }
}

// Each candidate starts where another ends and ends where another starts, but for the two edges.
spec fn are_linked(candidates: [Candidate], size: Int) -> Bool {
  every candidate in candidates {
    end = candidate.start + candidate.piece.written.size
    (candidate.start == 0
        or any other in candidates { other.start + other.piece.written.size == candidate.start })
      and (end == size or any other in candidates { other.start == end })
  }
}

proof fn steps_are_linked(
  glyphs: [Glyph],
  best: [List<Step>],
  first: Int,
  end: Int,
  candidates: [Candidate],
) {
  require 0 <= first < end <= glyphs.size,
    best.size == glyphs.size,
    characters.fill(glyphs, glyphs.last()?.end else 0)
  require are_connected(best), is_cut(best, first), is_cut(best, end)
  require every from: Int, to: Int {
    has_candidate(candidates, from - glyphs[first].start, to - glyphs[first].start)
      == has_step(glyphs, best, first, end, from, to)
  }

  claim are_linked(candidates, glyphs[end - 1].end - glyphs[first].start)

  offset = glyphs[first].start
  prove every at in first..end {
    every step in best[at] {
      has_candidate(candidates, glyphs[at].start - offset, glyphs[step.next - 1].end - offset)
    }
  } by {
    prove has_step(glyphs, best, first, end, glyphs[at].start, glyphs[step.next - 1].end)
  }

  prove every at in first + 1..end {
    if not best[at].is_empty() {
      (any other in candidates { other.start == glyphs[at].start - offset })
        and any other in candidates {
          other.start + other.piece.written.size == glyphs[at].start - offset
        }
    }
  } by {
    prove has_candidate(
      candidates,
      glyphs[at].start - offset,
      glyphs[best[at][0].next - 1].end - offset,
    )
    prove any from in first..at { leads_to(best[from], at) }
  }

  prove every candidate in candidates {
    has_step(
      glyphs,
      best,
      first,
      end,
      candidate.start + offset,
      candidate.start + candidate.piece.written.size + offset,
    )
  }
}

proof fn runs_join(
  candidates: [Candidate],
  start: Int,
  middle: Int,
  end: Int,
  left: [Piece],
  right: [Piece],
) {
  require is_run(candidates, start, middle, left), is_run(candidates, middle, end, right)
  claim is_run(candidates, start, end, left + right)
  decreases left.size

  if left.size > 0 {
    runs_join(candidates, start + left[0].written.size, middle, end, left[1..], right)
  }
}

proof fn score_is_lowest(
  passage: Passage,
  score: fn(Piece) -> Int,
  score_from: [Int],
  at: Int,
  pieces: [Piece],
) {
  require score_from.size == passage.written.size + 1, score_from[passage.written.size] == 0
  require 0 <= at <= passage.written.size
  require every candidate in passage.candidates {
    score_from[candidate.start]
      <= score(candidate.piece) + score_from[candidate.start + candidate.piece.written.size]
  }

  claim if is_run(passage.candidates, at, passage.written.size, pieces) {
    score_from[at] <= pieces.sum(score)
  }

  decreases pieces.size

  if pieces.size > 0 and is_run(passage.candidates, at, passage.written.size, pieces) {
    score_is_lowest(passage, score, score_from, at + pieces[0].written.size, pieces[1..])
  }
}

// Returns a run of candidates from the start of the passage to byte `at`.
spec fn run_to(passage: Passage, at: Int) -> [Piece] {
  decreases at

  last = passage.candidates.first_where(it => it.start + it.piece.written.size == at) else return []
  run_to(passage, last.start) + [last.piece]
}

// Returns a run of candidates from byte `at` to the end of the passage.
spec fn run_from(passage: Passage, at: Int) -> [Piece] {
  decreases passage.written.size - at

  first = passage.candidates.first_where(it => it.start == at) else return []
  [first.piece] + run_from(passage, at + first.piece.written.size)
}

proof fn run_to_is_a_run(passage: Passage, at: Int) {
  require at == 0 or any it in passage.candidates { it.start + it.piece.written.size == at }
  claim is_run(passage.candidates, 0, at, run_to(passage, at))
  decreases at

  if passage.candidates.first_where(it => it.start + it.piece.written.size == at) is some(last) {
    run_to_is_a_run(passage, last.start)
    runs_join(passage.candidates, 0, last.start, at, run_to(passage, last.start), [last.piece])
  }
}

proof fn run_from_is_a_run(passage: Passage, at: Int) {
  require at == passage.written.size or any it in passage.candidates { it.start == at }
  claim is_run(passage.candidates, at, passage.written.size, run_from(passage, at))
  decreases passage.written.size - at

  if passage.candidates.first_where(it => it.start == at) is some(first) {
    next = at + first.piece.written.size
    run_from_is_a_run(passage, next)
  }
}

pub proof fn candidate_is_in_a_division(passage: Passage, candidate: Candidate) {
  require passage.candidates.has(candidate)
  claim any reading: Reading {
    passage.divides_into(reading.pieces) and reading.pieces.has(candidate.piece)
  }

  (start, end) = (candidate.start, candidate.start + candidate.piece.written.size)
  run_to_is_a_run(passage, start)
  run_from_is_a_run(passage, end)
  so_far = run_to(passage, start) + [candidate.piece]
  runs_join(passage.candidates, 0, start, end, run_to(passage, start), [candidate.piece])
  runs_join(passage.candidates, 0, end, passage.written.size, so_far, run_from(passage, end))

  // The division is a run up to the candidate, the candidate, and a run on from it.
  whole = Reading { pieces: so_far + run_from(passage, end) }
  prove passage.divides_into(whole.pieces) and whole.pieces.has(candidate.piece)
}

pub proof fn run_has_only_candidates(
  candidates: [Candidate],
  start: Int,
  end: Int,
  pieces: [Piece],
) {
  require is_run(candidates, start, end, pieces)
  claim every piece in pieces {
    any candidate in candidates { candidate.piece == piece }
  }

  decreases pieces.size

  if pieces.size > 0 {
    run_has_only_candidates(candidates, start + pieces[0].written.size, end, pieces[1..])
  }
}

proof fn only_candidate_is_certain(passage: Passage, word: Str) {
  require passage.candidates.size == 1
  claim passage.always_has(word) == (passage.candidates[0].piece.word == word)

  candidate_is_in_a_division(passage, passage.candidates[0])
}
