// Why the steps that are kept make exactly the best divisions.
part of division

// `cost` is no more than `pieces` pieces with `unlisted` unlisted characters.
spec fn Cost.is_at_most(self, pieces: Int, unlisted: Int) -> Bool {
  @pieces < pieces or (@pieces == pieces and @unlisted <= unlisted)
}

// No piece from glyph `at` leads to a lower cost than `cost_from[at]`, and `steps` has just the
// pieces that lead to that cost.
spec fn is_settled(
  lexicon: Lexicon,
  text: [Char],
  cost_from: [Cost],
  steps: [Step],
  at: Int,
) -> Bool {
  opaque
  0 <= at < text.size
    and cost_from.size == text.size + 1
    and steps.size > 0
    and (every step in steps { may_be_piece(lexicon, text, at, step.next) })
    and every next in at + 1..text.size + 1 {
      if may_be_piece(lexicon, text, at, next) {
        pieces = cost_from[next].pieces + 1
        unlisted = cost_from[next].unlisted
          + if is_unlisted(lexicon, text, at, next) { 1 } else { 0 }
        cost_from[at].is_at_most(pieces, unlisted)
          and leads_to(steps, next)
            == (cost_from[at].pieces == pieces and cost_from[at].unlisted == unlisted)
      }
    }
}

spec fn are_settled(
  lexicon: Lexicon,
  text: [Char],
  cost_from: [Cost],
  best: [List<Step>],
  from: Int,
) -> Bool {
  0 <= from
    and best.size == text.size
    and cost_from.size == text.size + 1
    and cost_from[text.size] == Cost { pieces: 0, unlisted: 0 }
    and every at in from..text.size { is_settled(lexicon, text, cost_from, best[at], at) }
}

// No division costs less than `cost_from` says, and those that follow the steps cost just that.
proof fn cost_is_lowest(
  lexicon: Lexicon,
  text: [Char],
  cost_from: [Cost],
  best: [List<Step>],
  at: Int,
  ends: [Int],
) {
  require are_settled(lexicon, text, cost_from, best, 0), 0 <= at <= text.size
  claim if divides(lexicon, text, at, ends) {
    cost_from[at].is_at_most(ends.size, unlisted_count(lexicon, text, at, ends))
  }

  claim follows(best, at, ends)
    == (divides(lexicon, text, at, ends)
      and cost_from[at].pieces == ends.size
      and cost_from[at].unlisted == unlisted_count(lexicon, text, at, ends))
  decreases ends.size

  if ends.size > 0 and at < ends[0] <= text.size {
    cost_is_lowest(lexicon, text, cost_from, best, ends[0], ends[1..])
  }
}

// Each step moves forward, to the end of the text or to a glyph that has steps.
spec fn have_no_dead_end(best: [List<Step>]) -> Bool {
  every at, steps in best {
    every step in steps {
      at < step.next <= best.size and (step.next == best.size or not best[step.next].is_empty())
    }
  }
}

// Follows the first step from each place.
spec fn first_steps(best: [List<Step>], at: Int) -> [Int] {
  decreases best.size - at

  if 0 <= at < best.size and best[at].first() is some(step) and at < step.next <= best.size {
    [Int(step.next)] + first_steps(best, step.next)
  } else {
    []
  }
}

proof fn first_steps_reach_the_end(best: [List<Step>], at: Int) {
  require have_no_dead_end(best), 0 <= at <= best.size, at == best.size or not best[at].is_empty()
  claim follows(best, at, first_steps(best, at))
  decreases best.size - at

  if at < best.size { first_steps_reach_the_end(best, best[at][0].next) }
}

proof fn settled_steps_are_best(
  lexicon: Lexicon,
  text: [Char],
  cost_from: [Cost],
  best: [List<Step>],
  ends: [Int],
) {
  require are_settled(lexicon, text, cost_from, best, 0)
  require every from in 0..best.size { are_steps_from(best[from], from, best.size) }
  claim follows(best, 0, ends) == is_best(lexicon, text, ends)

  cost_is_lowest(lexicon, text, cost_from, best, 0, ends)
  prove every other: Division {
    if divides(lexicon, text, 0, other.ends) {
      cost_from[0].is_at_most(other.ends.size, unlisted_count(lexicon, text, 0, other.ends))
    }
  } by {
    cost_is_lowest(lexicon, text, cost_from, best, 0, other.ends)
  }

  cheapest = Division { ends: first_steps(best, 0) }
  first_steps_reach_the_end(best, 0)
  cost_is_lowest(lexicon, text, cost_from, best, 0, cheapest.ends)
}

// Each step is on the way from the start of the text to its end.
spec fn are_connected(best: [List<Step>]) -> Bool {
  have_no_dead_end(best)
    and (best.is_empty() or not best[0].is_empty())
    and every at in 1..best.size {
      best[at].is_empty() or any from in 0..at { leads_to(best[from], at) }
    }
}

// No step goes past the place before glyph `at`.
spec fn is_cut(best: [List<Step>], at: Int) -> Bool {
  0 <= at <= best.size and every from in 0..at {
    every step in best[from] { step.next <= at }
  }
}

// A step from one of the glyphs `first..end` covers bytes `from..to`.
spec fn has_step(
  glyphs: [Glyph],
  best: [List<Step>],
  first: Int,
  end: Int,
  from: Int,
  to: Int,
) -> Bool {
  any at in first..end {
    0 <= at < min(glyphs.size, best.size) and glyphs[at].start == from and any step in best[at] {
      0 < step.next <= glyphs.size and glyphs[step.next - 1].end == to
    }
  }
}

proof fn same_from_reached(all: [List<Step>], kept: [List<Step>], at: Int, ends: [Int]) {
  require all.size == kept.size, have_no_dead_end(kept)
  require every from, steps in kept { steps.is_empty() or steps == all[from] }
  require 0 <= at <= kept.size, at == kept.size or not kept[at].is_empty()
  claim follows(kept, at, ends) == follows(all, at, ends)
  decreases ends.size

  if ends.size > 0 and at < kept.size and leads_to(kept[at], ends[0]) {
    same_from_reached(all, kept, ends[0], ends[1..])
  }
}

proof fn offered_divisions_follow_steps(
  found: [Passage],
  glyphs: [Glyph],
  best: [List<Step>],
  at: Int,
  ends: [Int],
) {
  require best.size == glyphs.size,
    have_no_dead_end(best),
    characters.fill(glyphs, glyphs.last()?.end else 0)
  require every from: Int, to: Int {
    has_piece(found, from, to) == has_step(glyphs, best, 0, glyphs.size, from, to)
  }

  claim is_offered(found, glyphs, at, ends) == follows(best, at, ends)
  decreases ends.size

  if ends.first() is some(next) and 0 <= at < next <= glyphs.size {
    prove has_step(glyphs, best, 0, glyphs.size, glyphs[at].start, glyphs[next - 1].end)
      == leads_to(best[at], next)
    offered_divisions_follow_steps(found, glyphs, best, next, ends[1..])
  }
}

// Extends a division of the text from glyph `at` on, back to the start.
proof fn extend_to_start(
  glyphs: [Glyph],
  best: [List<Step>],
  at: Int,
  ends: [Int],
  start: Int,
  end: Int,
) {
  require best.size == glyphs.size, are_connected(best), 0 <= at < best.size
  require follows(best, at, ends), uses_piece(glyphs, at, ends, start, end)
  claim any division: Division {
    follows(best, 0, division.ends) and uses_piece(glyphs, 0, division.ends, start, end)
  }

  decreases at

  if best[..at].find_where(steps => leads_to(steps, at)) is some(from) {
    extend_to_start(glyphs, best, from, [at] + ends, start, end)
  }
}

proof fn step_is_in_a_division(glyphs: [Glyph], best: [List<Step>], start: Int, end: Int) {
  require best.size == glyphs.size, are_connected(best)
  require has_step(glyphs, best, 0, glyphs.size, start, end)
  claim any division: Division {
    follows(best, 0, division.ends) and uses_piece(glyphs, 0, division.ends, start, end)
  }

  prove every at in 0..best.size {
    every step in best[at] {
      if glyphs[at].start == start and glyphs[step.next - 1].end == end {
        any division: Division {
          follows(best, 0, division.ends) and uses_piece(glyphs, 0, division.ends, start, end)
        }
      }
    }
  } by {
    first_steps_reach_the_end(best, step.next)
    ends = [Int(step.next)] + first_steps(best, step.next)
    extend_to_start(glyphs, best, at, ends, start, end)
  }
}

proof fn steps_are_linked(
  glyphs: [Glyph],
  best: [List<Step>],
  first: Int,
  end: Int,
  segments: [Segment],
) {
  require 0 <= first < end <= glyphs.size,
    best.size == glyphs.size,
    characters.fill(glyphs, glyphs.last()?.end else 0)
  require are_connected(best), is_cut(best, first), is_cut(best, end)
  require every from: Int, to: Int {
    has_segment(segments, from - glyphs[first].start, to - glyphs[first].start)
      == has_step(glyphs, best, first, end, from, to)
  }

  claim are_linked(segments, glyphs[end - 1].end - glyphs[first].start)

  offset = glyphs[first].start
  prove every at in first..end {
    every step in best[at] {
      has_segment(segments, glyphs[at].start - offset, glyphs[step.next - 1].end - offset)
    }
  } by {
    prove has_step(glyphs, best, first, end, glyphs[at].start, glyphs[step.next - 1].end)
  }

  prove every at in first + 1..end {
    if not best[at].is_empty() {
      (any other in segments { other.start == glyphs[at].start - offset })
        and any other in segments { other.end == glyphs[at].start - offset }
    }
  } by {
    prove has_segment(
      segments,
      glyphs[at].start - offset,
      glyphs[best[at][0].next - 1].end - offset,
    )
    prove any from in first..at { leads_to(best[from], at) }
  }

  prove every segment in segments {
    has_step(glyphs, best, first, end, segment.start + offset, segment.end + offset)
  }
}
