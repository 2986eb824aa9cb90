const dictionary: Set<Text> = Set.of(["你好", "二十五", "二十", "中国人", "喝茶"])

// Returns what's wrong with a plan that has these lines and then a week.
fn mistake_in(lines: Str) -> Text? {
  _ = Phrases(plan.parse("{lines}\nweek:"), dictionary) catch mistake {
    return "{mistake.line_number else 0}: {mistake.problem.message()}"
  }

  none
}

test "a phrase can't also be one of the plan's words" {
  listing = each("known: 你好", "week:\nweek:\nwords: 你\u{200b}好")
  expect mistake_in("known: 你\nphrase: 你+好\n{listing}")
    == "2: the phrase \"你+好\" spells 你好, which the plan also lists as a word"
}

test "a phrase may be repeated, but not with different parts" {
  expect mistake_in("phrase: 二十+五 二十+五\nphrase: ⼆十＋五") == none
  expect mistake_in("phrase: 二十+五 二+十\nphrase: 二+十+五")
    == "2: the phrase \"二+十+五\" has different parts from the earlier 二十+五"
}

test "a part of two or more characters has to be in the dictionary or the plan" {
  expect mistake_in(each("phrase: 喝+茶", "phrase: 中国+人\nweek:\nwords: 中国")) == none
  expect mistake_in("phrase: 中国+人{each("", " 中+国")}")
    == "1: the phrase \"中国+人\" has the part 中国, which is in neither the dictionary nor the plan's words"
}

test "a phrase that the dictionary lacks is checked like any other" {
  expect mistake_in("phrase: 大+学") == none
  expect mistake_in(each("phrase: 大+学生", "known: 大学\nphrase: 大+学")) != none
}

fn read_as(written: Str) -> Text {
  phrases = Phrases(plan.parse("phrase: 二十+五 二+十 T恤+衫\nknown: T恤\nweek:"), dictionary)
  phrases.read(Piece(written)).map(piece => piece.written).join("|")
}

test "a phrase is read as its parts, and so is a part that's a phrase" {
  expect read_as("二十五") == "二|十|五"
  expect read_as("你好") == "你好"
}

test "the parts are kept as they're written" {
  expect read_as("⼆\u{323}十\u{200b}\u{200b}五\u{323}") == "⼆\u{323}|十\u{200b}\u{200b}|五\u{323}"
  expect read_as("Ｔ\u{200b}恤衫") == "Ｔ\u{200b}恤|衫"
}
