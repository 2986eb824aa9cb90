import ./division
import ./lexicon { Lexicon }
import ./model
import ./phrases { Phrases }
import ./plan

// Returns the marked line and then its notes, in week 1.
fn marked(text: Str) -> List<Text> {
  syllabus = Syllabus(plan.parse("week:\nwords: 我 买 东 西 研究 生命\nweek:\nwords: 东西 熊猫"))
  lexicon = Lexicon(syllabus.words.keys() + ["研究生", "命", "西南", "南"])
  spans = division.passages(lexicon, Phrases.empty(), text)
    .map(passage => Span.passage(verdict.judge(passage, syllabus, 1)))
  [marked_line(spans)] + notes(spans, syllabus, 1)
}

test "a known line is only divided" {
  expect marked("Amina: 我研究，我买。") == ["Amina: 我|研究，我|买。"]
  expect marked("") == [""]
}

test "a note says when a word is taught, and what's new about it" {
  expect marked("我买东西")
    == ["我|买|[东西]", "东西: early, taught in week 2; new combination of familiar characters"]
  expect marked("熊猫") == ["[熊猫]", "熊猫: early, taught in week 2; unfamiliar characters 熊 猫"]
  expect marked("西南") == ["[西南]", "西南: never taught; unfamiliar character 南"]
  expect marked("生") == ["[生]", "生: never taught; familiar character, new as a word by itself"]
}

test "a repeated word is marked each time, and explained once" {
  expect marked("狗狗") == ["[狗]|[狗]", "狗: never taught; unfamiliar character 狗"]
}

test "an uncertain passage shows both divisions" {
  expect marked("我研究生命。") == [
    "我|[?研究|生命]。",
    "uncertain: known as 研究|生命, but not as 研究生|命",
    "  研究生: never taught; new combination of familiar characters",
    "  命: never taught; familiar character, new as a word by itself",
  ]
}

test "a passage that's untaught either way shows both divisions" {
  expect marked("东西南") == [
    "[东|西南]",
    "not known however it's divided: 东|西南 or 东西|南",
    "  东西: early, taught in week 2; new combination of familiar characters",
    "  西南: never taught; unfamiliar character 南",
    "  南: never taught; unfamiliar character 南",
  ]
}

test "the teacher's own brackets, bars and question marks are kept" {
  expect marked("[我]买东西?|[?狗]")[0] == "[我]买|[东西]?|[?[狗]]"
  expect marked("?研究生命?")[0] == "?[?研究|生命]?"
}

fn is_mark(character: Char) -> Bool { character is '|' | '[' | '?' | ']' }

// The text's own |, [, ? and ] can't be told from marks. So it's first marked with a * in place of
// each, which shows where the marks belong, and all that's between them has to be the text.
fn expect_only_marks_added(text: Str) {
  written = text.char_list()
  disguised = written.map(character => if is_mark(character) { "*" } else { "{character}" })
  var expected = "", kept = 0
  for character in marked(disguised.join(""))[0].chars {
    if is_mark(character) {
      expected.push_char(character)
    } else {
      expected.push_char(written[kept])
      kept += 1
    }
  }

  expect kept == written.size
  expect marked(text)[0] == expected
}

test "marking only adds marks" (before: Text, letters: model.Letters, after: Text) {
  expect_only_marks_added(before + model.spell(letters) + after)
}

test "marking only adds marks to a text that has some of its own" {
  parts = ["|", "[", "?", "]", " ", "\u{200b}", "我", "东西", "研究生命"]
  for first in parts {
    for second in parts {
      for third in parts { expect_only_marks_added("{first}{second}{third}") }
    }
  }
}
