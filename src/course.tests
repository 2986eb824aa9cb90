import ./model
import ./plan { Week }

type Slot = Int where 0 <= it <= 2

// Divides `text` in a course of three weeks, which teaches each word in the given week.
fn passages_of(words: [(model.Word, Slot)], text: Str) -> List<Text> {
  var plan = Plan { weeks: List.filled(3, Week { title: "" }) }
  for (word, slot) in words { plan.weeks[slot].words.push(model.spell(word.letters)) }
  Course(plan, Set.of(["东西"]), []).passages(text).map(passage => passage.written)
}

test "when words are taught doesn't change where a text is cut" (
  words: List<(model.Word, Slot)>,
  letters: model.Letters,
) {
  listed = words.map(((word, _)) => model.spell(word.letters)) + ["东西"]
  text = model.spell(letters)
  expect passages_of(words, text) == model.passages(listed, text)
}
