import random
import ./helpers
import ./model
import ./plan { Week }

// A word is known beforehand, or taught in one of three weeks.
type Slot = Int where 0 <= it <= 3

fn passages_of(words: [(Text, Slot)], text: Str) -> List<Passage> {
  var plan = Plan { weeks: List.filled(3, Week { title: "" }) }
  for (word, slot) in words {
    if slot == 0 { plan.known.push(word) } else { plan.weeks[slot - 1].words.push(word) }
  }

  Course(plan, Set.of(["东西"]), Phrases.empty(), []).check_line(text, 1).passages
}

test "when words are taught doesn't change a text's best divisions" (
  words: List<(model.Word, Slot)>,
  letters: model.Letters,
) {
  taught = words.map(((word, slot)) => (model.spell(word.letters), slot))
  text = model.spell(letters)
  listed = taught.map(((word, _)) => word) + ["东西"]
  helpers.expect_best_divisions(passages_of(taught, text), listed, text)
}

test "rearranging a course changes nothing in its passages" (seed: u64) {
  var rng = random.new(seed)
  model.Sample { text, words } = model.draw_sample(edit rng)
  original = passages_of(words.map(word => (word, Slot(1))), text)
  helpers.expect_best_divisions(original, words + ["东西"], text)

  for _ in 0..5 {
    var rearranged = words.map(word => (word, Slot(rng.below(4))))
    rng.shuffle(edit rearranged)
    expect passages_of(rearranged, text) == original
  }
}
