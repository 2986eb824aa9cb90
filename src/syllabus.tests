fn sample() -> Syllabus {
  Syllabus(plan.parse("known: 我\nweek:\nwords: 东 西 学生\nweek:\nwords: 东西 东 我 谢谢"))
}

test "a word is known from the first week that lists it" {
  expect sample().words.entry_list().map(entry => (entry.key, entry.value))
    == [("我", 0), ("东", 1), ("西", 1), ("学生", 1), ("东西", 2), ("谢谢", 2)]
  expect sample().knows(each("我", "东", "学生"), each(1, 2))
  expect sample().knows("东西", 2)
}

test "knowing the characters isn't knowing the word" {
  expect not sample().knows(each("东西", "学", "生学"), 1)
  expect sample().unfamiliar_characters(each("东西", "学", "生学"), 1) == []
}

test "a character is unfamiliar until a word that has it is taught" {
  expect sample().unfamiliar_characters("谢谢", 1) == ['谢']
  expect sample().unfamiliar_characters("谢谢", 2) == []
  expect sample().unfamiliar_characters("大学T恤", 2) == ['大', '恤']
}
