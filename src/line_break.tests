import random
import ./model
import ./plan { Plan }

fn found_in(text: Str, listed: [Text], known: [Text]) -> List<BrokenWord> {
  broken_words(Lexicon(listed), Phrases.empty(), Syllabus(Plan { known }), 1, text)
}

// Of these words, only 研究生 is known.
fn warned(text: Str) -> Text {
  listed: List<Text> = ["东西", "东南西", "南西北", "研究", "研究生", "2月", "B超", "卡拉OK"]
  found_in(text, listed, ["研究生"]).map(it => "{it.line_number}: {it.word}").join(", ")
}

test "spaces at the end of a line, look-alikes and invisible characters don't hide a word" {
  expect warned(each("东 \t\u{3000}\n西", "东\n⻄", "东 \u{200b} \n\u{feff}西")) == "1: 东西"
}

test "a blank line or an indent says that the break is meant" {
  expect warned("东\n{each("\n", " \n", "\u{200b}\n", " ", "\t", "\u{a0}", "\u{200b} ")}西") == ""
}

test "a word has to be on both lines, and on no third" {
  expect warned(each("", "东", "东西\n东西", "东\n南\n西")) == ""
}

test "of two words that are as long, the first is named" {
  expect warned("东南\n西北") == "1: 东南西"
}

test "a known word doesn't excuse a shorter one that isn't" {
  expect warned("研究\n生，研\n究生") == "2: 研究"
}

test "a broken word doesn't begin or end inside a number or a Latin word" {
  expect warned(each("12\n月", "ＵＳB\n超", "卡拉\nOKAY")) == ""
  expect warned("1\n2\n月，3B\n超，卡拉O\nK2") == "2: 2月, 3: B超, 4: 卡拉OK"
}

test "wherever a text is broken, the model's word is found" (seed: u64) {
  var rng = random.new(seed)
  model.Sample { text, words } = model.draw_sample(edit rng)
  known = words.first_items(rng.below(4))
  for size in 0..=text.char_count() {
    line = text.first_chars(size)
    next_line = text[line.size..]
    expected: List<BrokenWord> = match model.broken_word(words, known, line, next_line) {
      some(word) => [BrokenWord { line_number: 1, word }]
      none => []
    }

    expect found_in("{line}\n{next_line}", words, known) == expected
  }
}
