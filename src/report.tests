import ./phrases { Phrases }
import ./plan { Plan, Week }

// Each week has its new words and one text. Returns the report's lines about review.
fn review_lines(weeks: [(Str, Str)], max_gap: Size) -> List<Text> {
  var plan = Plan { known: ["我"] }, texts = List<LessonText>()
  for (words, contents) in weeks {
    plan.weeks.push(Week { title: "", words: words.words().map(word => "{word}") })
    texts.push(LessonText { week: plan.weeks.size, name: "a.txt", contents })
  }

  loaded = Course(plan, Set.of(["东西", "研究生", "命"]), Phrases.empty(), texts)
  report = check(loaded, Settings { max_gap })
  sections = report.text.split_text("\n\n")
  sections[weeks.size..sections.size - 1].flat_map(section => section.lines().map(line => "{line}"))
}

test "each neglected word is listed once, in the order that it's taught" {
  weeks: List<(Str, Str)> = [
    ("你 好 猫", "你好猫"),
    ("", "好"),
    ("狗", "好"),
    ("", "你好"),
    ("鱼 鸟", "鱼好"),
  ]
  expect review_lines(weeks, 0) == [
    "Never used again",
    "  猫: taught in week 1",
    "  狗: taught in week 3",
    "  鸟: taught in week 5",
    "More than 0 weeks without review",
    "  你: taught in week 1, unused in weeks 2-3, week 5",
  ]
}

test "a word isn't reviewed by a longer word that has it, or by being listed again" {
  expect review_lines([("东", "东"), ("东", "东西")], 3)
    == ["Never used again", "  东: taught in week 1"]
}

test "a word in an ambiguous passage is only possibly reviewed" {
  expect review_lines([("研究 生命", "研究生命"), ("", "研究生命"), ("", "生命")], 0) == [
    "Never used again",
    "  研究: taught in week 1 (possibly used in week 2, where the text divides more than one way)",
    "More than 0 weeks without review",
    "  生命: taught in week 1, unused in week 2 (possibly used in week 2, where the text divides more than one way)",
  ]
}

test "a word that's in every division of a passage is reviewed" {
  expect review_lines([("要", ""), ("要不 不要", "要不，不要"), ("", "要不要")], 3) == [
    "Never used again",
    "  要不: taught in week 2 (possibly used in week 3, where the text divides more than one way)",
    "  不要: taught in week 2 (possibly used in week 3, where the text divides more than one way)",
  ]
}
