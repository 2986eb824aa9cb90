// Why the steps that are kept make exactly the best divisions.
part of division

// `cost` is no more than `pieces` pieces with `unlisted` unlisted characters.
spec fn Cost.is_at_most(self, pieces: Int, unlisted: Int) -> Bool {
  @pieces < pieces or (@pieces == pieces and @unlisted <= unlisted)
}

// No piece from glyph `at` leads to a lower cost than `cost_from[at]`, and `steps` has just the
// pieces that lead to that cost.
spec fn is_settled(
  lexicon: Lexicon,
  text: [Char],
  cost_from: [Cost],
  steps: [Step],
  at: Int,
) -> Bool {
  opaque
  0 <= at < text.size
    and cost_from.size == text.size + 1
    and steps.size > 0
    and (every step in steps { may_be_piece(lexicon, text, at, step.next) })
    and every next in at + 1..text.size + 1 {
      if may_be_piece(lexicon, text, at, next) {
        pieces = cost_from[next].pieces + 1
        unlisted = cost_from[next].unlisted
          + if is_unlisted(lexicon, text, at, next) { 1 } else { 0 }
        cost_from[at].is_at_most(pieces, unlisted)
          and leads_to(steps, next)
            == (cost_from[at].pieces == pieces and cost_from[at].unlisted == unlisted)
      }
    }
}

spec fn are_settled(
  lexicon: Lexicon,
  text: [Char],
  cost_from: [Cost],
  best: [List<Step>],
  from: Int,
) -> Bool {
  0 <= from
    and best.size == text.size
    and cost_from.size == text.size + 1
    and cost_from[text.size] == Cost { pieces: 0, unlisted: 0 }
    and every at in from..text.size { is_settled(lexicon, text, cost_from, best[at], at) }
}

// No division costs less than `cost_from` says, and those that follow the steps cost just that.
proof fn cost_is_lowest(
  lexicon: Lexicon,
  text: [Char],
  cost_from: [Cost],
  best: [List<Step>],
  at: Int,
  ends: [Int],
) {
  require are_settled(lexicon, text, cost_from, best, 0), 0 <= at <= text.size
  claim if divides(lexicon, text, at, ends) {
    cost_from[at].is_at_most(ends.size, unlisted_count(lexicon, text, at, ends))
  }

  claim follows(best, at, ends)
    == (divides(lexicon, text, at, ends)
      and cost_from[at].pieces == ends.size
      and cost_from[at].unlisted == unlisted_count(lexicon, text, at, ends))
  decreases ends.size

  if ends.size > 0 and at < text.size {
    prove is_settled(lexicon, text, cost_from, best[at], at)
    unfold is_settled(lexicon, text, cost_from, best[at], at)
    if at < ends[0] <= text.size {
      cost_is_lowest(lexicon, text, cost_from, best, ends[0], ends[1..])
    }
  }
}

// Follows the first step from each place.
spec fn first_steps(best: [List<Step>], at: Int) -> [Int] {
  decreases best.size - at

  if 0 <= at < best.size and best[at].first() is some(step) and at < step.next <= best.size {
    [Int(step.next)] + first_steps(best, step.next)
  } else {
    []
  }
}

proof fn first_steps_reach_the_end(best: [List<Step>], at: Int) {
  require every from in 0..best.size { are_steps_from(best[from], from, best.size) }
  require 0 <= at <= best.size
  claim follows(best, at, first_steps(best, at))
  decreases best.size - at

  if at < best.size {
    first_steps_reach_the_end(best, best[at][0].next)
    prove first_steps(best, at)[1..] == first_steps(best, best[at][0].next)
  }
}

proof fn settled_steps_are_best(
  lexicon: Lexicon,
  text: [Char],
  cost_from: [Cost],
  best: [List<Step>],
  ends: [Int],
) {
  require are_settled(lexicon, text, cost_from, best, 0)
  require every from in 0..best.size { are_steps_from(best[from], from, best.size) }
  claim follows(best, 0, ends) == is_best(lexicon, text, ends)

  cost_is_lowest(lexicon, text, cost_from, best, 0, ends)
  prove every other: Division {
    if divides(lexicon, text, 0, other.ends) {
      cost_from[0].is_at_most(other.ends.size, unlisted_count(lexicon, text, 0, other.ends))
    }
  } by {
    cost_is_lowest(lexicon, text, cost_from, best, 0, other.ends)
  }

  cheapest = Division { ends: first_steps(best, 0) }
  first_steps_reach_the_end(best, 0)
  cost_is_lowest(lexicon, text, cost_from, best, 0, cheapest.ends)
  prove divides(lexicon, text, 0, cheapest.ends)
}
