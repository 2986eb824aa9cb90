// Finds all of the best ways to divide a text into words. The best have the fewest pieces, and
// among those, the fewest unlisted characters.
//
// There can be exponentially many, so they're never listed. The text is cut wherever they all cut
// it, and each passage between two cuts keeps the pieces that any of them uses. Only then is a
// phrase replaced by its parts, so a ruling can't change which divisions are best.

part proofs/division

import ./best_division { Division, divides, is_best, is_unlisted, may_be_piece, unlisted_count }
import ./characters { Glyph, is_inside_run, standard_forms }
import ./lexicon { Lexicon }
import ./passage { Passage, Segment, are_linked, are_sorted, has_segment, is_written_in }
import ./phrases { Phrases }
import ./piece { Piece }

type Cost { pieces: Int, unlisted: Int }
Cost is Ordered

fn Cost.with_piece(self, step: Step) -> Cost {
  Cost { pieces: @pieces + 1, unlisted: @unlisted + if step.is_unlisted { 1 } else { 0 } }
}

// A piece that could start at some glyph. `next` is the index of the glyph after it. It's unlisted
// if it's a Chinese character that's left over, and isn't a word in the lexicon.
type Step { next: Size, is_unlisted: Bool }

// There's always a step, and each moves forward without leaving the text.
spec fn are_steps_from(steps: [Step], at: Int, glyph_count: Int) -> Bool {
  steps.size > 0 and every step in steps { at < step.next <= glyph_count }
}

spec fn leads_to(steps: [Step], next: Int) -> Bool {
  any step in steps { step.next == next }
}

// `ends` goes from glyph `at` to the end of the text, by the steps that `best` has for each glyph.
spec fn follows(best: [List<Step>], at: Int, ends: [Int]) -> Bool {
  next = ends.first() else return at == best.size
  0 <= at < best.size and leads_to(best[at], next) and follows(best, next, ends[1..])
}

// Returns the steps that could start at glyph `at`, shortest first.
fn steps_from(lexicon: Lexicon, text: [Char], at: Size) -> List<Step> {
  claim are_steps_from(result, at, text.size)
  claim every next: Int {
    leads_to(result, next) == may_be_piece(lexicon, text, at, next)
  }

  claim every step in result {
    step.is_unlisted == is_unlisted(lexicon, text, at, step.next)
  }

  var steps = lexicon.word_ends(text, at).map(next => Step { next, is_unlisted: false })
  if not steps.any(step => step.next == at + 1) {
    steps.insert(0, Step { next: at + 1, is_unlisted: characters.is_chinese(text[at]) })
  }

  steps
}

// For each glyph, returns the steps that begin a best division of the text from there on.
fn best_steps(lexicon: Lexicon, text: [Char]) -> List<List<Step>> {
  claim result.size == text.size
  claim every at in 0..text.size { are_steps_from(result[at], at, text.size) }
  claim every at, steps in result {
    every step in steps { may_be_piece(lexicon, text, at, step.next) }
  }

  claim every division: Division {
    follows(result, 0, division.ends) == is_best(lexicon, text, division.ends)
  }

  var cost_from = List.filled(text.size + 1, Cost { pieces: 0, unlisted: 0 })
  var best = List.filled(text.size, List<Step>())
  for at in reverse 0..text.size {
    // Each later glyph has its lowest cost, and just the steps that lead to it.
    invariant are_settled(lexicon, text, cost_from, best, at)

    spec before = cost_from
    var steps = steps_from(lexicon, text, at)
    lowest = steps.map(step => cost_from[step.next].with_piece(step)).min()
      else panic("some step starts at every glyph")
    steps.retain(step => cost_from[step.next].with_piece(step) == lowest)
    cost_from[at] = lowest
    prove is_settled(lexicon, text, cost_from, steps, at)
    prove every later in at + 1..text.size {
      is_settled(lexicon, text, cost_from, best[later], later)
    } by {
      prove is_settled(lexicon, text, before, best[later], later)
    }

    best[at] = steps
  }

  prove every division: Division {
    follows(best, 0, division.ends) == is_best(lexicon, text, division.ends)
  } by {
    settled_steps_are_best(lexicon, text, cost_from, best, division.ends)
  }

  best
}

// Drops the steps from each glyph that no best division of the whole text has a piece start at.
fn drop_unreached(edit best: List<List<Step>>) {
  proved require every at in 0..best.size { are_steps_from(best[at], at, best.size) }
  claim best.size == old best.size and are_connected(best)
  claim every at, steps in best { steps.is_empty() or steps == (old best)[at] }
  claim every division: Division {
    follows(best, 0, division.ends) == follows(old best, 0, division.ends)
  }

  var is_reached = List.filled(best.size + 1, false)
  is_reached[0] = true
  for at in 0..best.size {
    invariant best.size == old best.size and is_reached.size == best.size + 1

    // A glyph loses its steps only if it's been passed without being reached.
    invariant every from in 0..best.size {
      if from >= at or is_reached[from] {
        best[from] == (old best)[from]
      } else {
        best[from].is_empty()
      }
    }

    invariant every to in 0..=best.size {
      is_reached[to] == (to == 0 or any from in 0..at { leads_to(best[from], to) })
    }

    if not is_reached[at] { best[at].clear() }
    spec before = is_reached
    for index, step in best[at] {
      invariant every to in 0..=best.size {
        is_reached[to] == (before[to] or leads_to(best[at][..index], to))
      }

      is_reached[step.next] = true
    }
  }

  prove every division: Division {
    follows(best, 0, division.ends) == follows(old best, 0, division.ends)
  } by {
    same_from_reached(old best, best, 0, division.ends)
  }
}

// Returns the passage that has the steps from glyphs `first..end`.
fn passage_of(
  phrases: Phrases,
  text: Str,
  glyphs: [Glyph],
  best: [List<Step>],
  first: Size,
  end: Size,
) -> Passage {
  proved require first < end <= glyphs.size
    and best.size == glyphs.size
    and characters.fill(glyphs, text.size)
  proved require are_connected(best) and is_cut(best, first) and is_cut(best, end)
  claim every segment in result.segments { phrases.give(segment.pieces) }
  claim result.written.bytes == text.bytes[glyphs[first].start..glyphs[end - 1].end]
  claim every from: Int, to: Int {
    result.has_piece(from - glyphs[first].start, to - glyphs[first].start)
      == has_step(glyphs, best, first, end, from, to)
  }

  offset = glyphs[first].start
  var segments = List<Segment>()
  for at in first..end {
    // The segments so far are just the steps from the glyphs that have been passed.
    invariant every from: Int, to: Int {
      has_segment(segments, from - offset, to - offset)
        == has_step(glyphs, best, first, at, from, to)
    }

    invariant are_sorted(segments) and every segment in segments {
      at > first and segment.start <= glyphs[at - 1].start - offset
    }

    start = glyphs[at].start
    spec before = segments
    for index, step in best[at] {
      invariant every segment in segments {
        is_written_in(text.bytes[offset..glyphs[end - 1].end], segment)
      }

      invariant every from: Int, to: Int {
        has_segment(segments, from - offset, to - offset)
          == (has_segment(before, from - offset, to - offset)
            or (from == start
              and any done in best[at][..index] { glyphs[done.next - 1].end == to }))
      }

      // None starts after this glyph, so the next one keeps them sorted.
      invariant are_sorted(segments)
        and every segment in segments { segment.start <= start - offset }

      stop = glyphs[step.next - 1].end
      pieces = phrases.read(Piece(text[start..stop]))
      segments.push(Segment { start: start - offset, end: stop - offset, pieces })
    }
  }

  proof steps_are_linked(glyphs, best, first, end, segments)
  Passage(text[offset..glyphs[end - 1].end], segments)
}

// Each segment has the pieces that the rulings give for what's written there.
pub spec fn are_read_by(phrases: Phrases, passages: [Passage]) -> Bool {
  every passage in passages {
    every segment in passage.segments { phrases.give(segment.pieces) }
  }
}

// Cuts the text wherever all of its best divisions do.
fn cut(phrases: Phrases, text: Str, glyphs: [Glyph], best: [List<Step>]) -> List<Passage> {
  proved require best.size == glyphs.size and are_connected(best)
  proved require characters.fill(glyphs, text.size)
  claim result.flat_map(passage => passage.written.bytes) == text.bytes
  claim are_read_by(phrases, result)
  claim every from: Int, to: Int {
    has_piece(result, from, to) == has_step(glyphs, best, 0, glyphs.size, from, to)
  }

  var found = List<Passage>(), first: Size = 0, furthest = 0
  for at, steps in best {
    invariant first <= at <= furthest <= best.size and is_cut(best, first)
    invariant furthest == best.size or not best[furthest].is_empty()
    invariant every from in 0..at {
      every step in best[from] { step.next <= furthest }
    }

    invariant found.flat_map(passage => passage.written.bytes)
      == text.bytes[..if first == 0 { 0 } else { glyphs[first - 1].end }]
    invariant found.sum(passage => passage.written.size)
      == if first == 0 { 0 } else { glyphs[first - 1].end }
    invariant every from: Int, to: Int {
      has_piece(found, from, to) == has_step(glyphs, best, 0, first, from, to)
    }

    for step in steps { furthest = max(furthest, step.next) }

    // No piece goes past this glyph, so every best division cuts after it.
    if furthest == at + 1 {
      found.push(passage_of(phrases, text, glyphs, best, first, at + 1))
      first = at + 1
    }
  }

  found
}

// One of the passages has a segment that's written at bytes `start..end` of their text.
pub spec fn has_piece(passages: [Passage], start: Int, end: Int) -> Bool {
  last = passages.last() else return false
  earlier = passages[..passages.size - 1]
  offset = earlier.sum(passage => passage.written.size)
  has_piece(earlier, start, end) or last.has_piece(start - offset, end - offset)
}

// The passages' segments divide the text at `ends`, from glyph `at` on.
pub spec fn is_offered(passages: [Passage], glyphs: [Glyph], at: Int, ends: [Int]) -> Bool {
  next = ends.first() else return at == glyphs.size
  0 <= at < next <= glyphs.size
    and has_piece(passages, glyphs[at].start, glyphs[next - 1].end)
    and is_offered(passages, glyphs, next, ends[1..])
}

// The division at `ends`, from glyph `at` on, has a piece that's written at bytes `start..end`.
pub spec fn uses_piece(glyphs: [Glyph], at: Int, ends: [Int], start: Int, end: Int) -> Bool {
  next = ends.first() else return false
  0 <= at < next <= glyphs.size
    and ((glyphs[at].start == start and glyphs[next - 1].end == end)
      or uses_piece(glyphs, next, ends[1..], start, end))
}

pub fn passages(lexicon: Lexicon, phrases: Phrases, text: Str) -> List<Passage> {
  claim result.flat_map(passage => passage.written.bytes) == text.bytes
  claim are_read_by(phrases, result)

  // The divisions that can be made from the segments are exactly the best ones.
  claim every division: Division {
    is_offered(result, characters.glyphs(text), 0, division.ends)
      == is_best(lexicon, standard_forms(characters.glyphs(text)), division.ends)
  }

  // Every segment is in one of them.
  claim every start: Int, end: Int {
    if has_piece(result, start, end) {
      any division: Division {
        is_best(lexicon, standard_forms(characters.glyphs(text)), division.ends)
          and uses_piece(characters.glyphs(text), 0, division.ends, start, end)
      }
    }
  }

  // No word takes a part of a number or a Latin word: only a lone character is cut from one.
  claim every from in 0..characters.glyphs(text).size {
    every to in from + 2..=characters.glyphs(text).size {
      seen = characters.glyphs(text)
      if has_piece(result, seen[from].start, seen[to - 1].end) {
        not is_inside_run(standard_forms(seen), from)
          and not is_inside_run(standard_forms(seen), to)
      }
    }
  }

  glyphs = characters.glyphs(text)
  var best = best_steps(lexicon, glyphs.map(glyph => glyph.standard))
  drop_unreached(edit best)
  found = cut(phrases, text, glyphs, best)
  prove every division: Division {
    is_offered(found, glyphs, 0, division.ends) == follows(best, 0, division.ends)
  } by {
    offered_divisions_follow_steps(found, glyphs, best, 0, division.ends)
  }

  prove every start: Int, end: Int {
    if has_piece(found, start, end) {
      any division: Division {
        follows(best, 0, division.ends) and uses_piece(glyphs, 0, division.ends, start, end)
      }
    }
  } by {
    step_is_in_a_division(glyphs, best, start, end)
  }

  found
}
