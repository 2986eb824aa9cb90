import ./lexicon { Lexicon }
import ./model
import ./plan

// Returns the marked line and then its notes, in week 1.
fn marked(text: Str) -> List<Text> {
  syllabus = Syllabus(plan.parse("week:\nwords: 我 买 东 西 研究 生命\nweek:\nwords: 东西 熊猫"))
  var lexicon = Lexicon.new()
  for word in syllabus.words.keys() + ["研究生", "命", "西南", "南"] { lexicon.add(word) }
  judgments = division.passages(lexicon, text).map(passage => verdict.judge(passage, syllabus, 1))
  [marked_line(judgments)] + notes(judgments, syllabus, 1)
}

test "a known line is only divided" {
  expect marked("Amina: 我研究，我买。") == ["Amina: 我|研究，我|买。"]
  expect marked("") == [""]
}

test "a note says when a word is taught, and what's new about it" {
  expect marked("我买东西")
    == ["我|买|[东西]", "东西: early, taught in week 2; new combination of familiar characters"]
  expect marked("熊猫") == ["[熊猫]", "熊猫: early, taught in week 2; unfamiliar characters 熊 猫"]
  expect marked("西南") == ["[西南]", "西南: never taught; unfamiliar character 南"]
  expect marked("生") == ["[生]", "生: never taught; familiar character, new as a word by itself"]
}

test "a repeated word is marked each time, and explained once" {
  expect marked("狗狗") == ["[狗]|[狗]", "狗: never taught; unfamiliar character 狗"]
}

test "an uncertain passage shows both divisions" {
  expect marked("我研究生命。") == [
    "我|[?研究|生命]。",
    "uncertain: known as 研究|生命, but not as 研究生|命",
    "  研究生: never taught; new combination of familiar characters",
    "  命: never taught; familiar character, new as a word by itself",
  ]
}

test "so does one that's untaught either way" {
  expect marked("东西南") == [
    "[东|西南]",
    "not known however it's divided: 东|西南 or 东西|南",
    "  东西: early, taught in week 2; new combination of familiar characters",
    "  西南: never taught; unfamiliar character 南",
    "  南: never taught; unfamiliar character 南",
  ]
}

fn without_marks(text: Str) -> List<Char> {
  text.char_list().filter(character => character is not '|' | '[' | '?' | ']')
}

test "marking only adds marks" (before: Text, letters: model.Letters, after: Text) {
  text = before + model.spell(letters) + after
  expect without_marks(marked(text)[0]) == without_marks(text)
}
