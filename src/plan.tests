test "a plan lists each week's words and texts" {
  expect parse("""
    # Term 1
    known: 阿米娜

    week: Quiz #1: greetings
    words: 你，好  # nǐ, hǎo, as in 你们好
      Words：再见
    text: readings/first day.txt
    text: readings/first day.txt
    week:
    """)
    == Plan {
      known: ["阿米娜"],
      weeks: [
        Week {
          title: "Quiz #1: greetings",
          words: ["你", "好", "再见"],
          text_names: ["readings/first day.txt"],
        },
        Week { title: "" },
      ],
    }
}

test "every known: line counts, wherever it is" {
  expect parse("known: 我\nweek:\nknown: 你")
    == Plan { known: ["我", "你"], weeks: [Week { title: "" }] }
}

test "a plan may come from Windows" {
  expect parse("\u{feff}week: 一\r\ntext: a.txt\r\n").weeks
    == [Week { title: "一", text_names: ["a.txt"] }]
}

test "a mistake is refused with its line number" {
  expect parse("week:\n你好") fails Mistake { line_number: 2, problem: :unknown_label }
  expect parse("week:\nword: 你") fails Mistake { line_number: 2, problem: :unknown_label }
  expect parse(each("words: 你", "text: a")) fails Mistake {
    line_number: 1,
    problem: :outside_week,
  }

  expect parse("week:\n\ntext: ") fails Mistake { line_number: 3, problem: :no_file_name }
  expect parse("known: 你") fails Mistake { line_number: none, problem: :no_weeks }
}

test "a definition isn't taken for vocabulary" {
  expect parse("week:\nwords: 本 for 书") fails Mistake { problem: :not_a_word("for"), .. }
}

test "pinyin is refused, even if its tone mark is a character of its own" {
  expect parse("week:\nwords: 好{each("hǎo", "ha\u{30c}o")}") fails Mistake {
    problem: :not_a_word("好hǎo"),
    ..,
  }
}

test "a phrase: line may stand anywhere, and separates its phrases as words are" {
  plan = parse("phrase: 不+是、买＋东+⻄  # 看+书\nweek:\nphrase:\nPhrase：卡拉ＯＫ+3月")
  expect plan.phrases == [
    Phrase { line_number: 1, parts: ["不", "是"] },
    Phrase { line_number: 1, parts: ["买", "东", "西"] },
    Phrase { line_number: 4, parts: ["卡拉OK", "3月"] },
  ]
  expect (plan.known, plan.weeks) == ([], [Week { title: "" }])
}

fn problem_with(phrases: Str) -> Problem? {
  _ = parse("week:\nphrase: {phrases}") catch mistake {
    expect mistake.line_number == 2
    return mistake.problem
  }

  none
}

test "a phrase is two or more Chinese words joined by +" {
  phrase = each("不是", "+", "不+", "+是", "不++是", "T+恤", "不+是。", "不+是shì")
  expect problem_with("看+书 {phrase}") == :bad_phrase(phrase, :not_words)
  expect problem_with("不 + 是") == :bad_phrase("不", :not_words)
}

test "a + may not fall between two digits or two letters" {
  expect problem_with("第1+２月") == :bad_phrase("第1+2月", :cuts_run)
  expect problem_with("买+卡拉OK+t恤") == :bad_phrase("买+卡拉OK+t恤", :cuts_run)
  expect problem_with("第1+T恤 卡拉OK+2月") == none
}

test "an instruction: line may stand anywhere, and keeps its punctuation and inner spaces" {
  plan = parse(
    "instruction: 对 /  错  # 真 / 假\nweek:\nInstruction：第１题：两⼈一组。\ninstruction: 对 /  错"
  )
  expect plan == Plan {
    weeks: [Week { title: "" }],
    instructions: ["对 /  错", "第1题:两人一组。", "对 /  错"],
  }
}

test "an invisible character doesn't keep the spaces around an instruction" {
  expect parse("week:\ninstruction: \u{200b} 填空\u{3000}\u{200b}").instructions == ["填空"]
}

test "an instruction needs a Chinese character" {
  text = each("", "True / False", "。")
  expect parse("week:\ninstruction: {text}{each("", " # 对")}") fails Mistake {
    line_number: 2,
    problem: :instruction_without_chinese(_),
  }
}

test "any text is read or refused" (text: Text) {
  _ = parse("week:\n{each("", "phrase: 东+", "instruction: ")}{text}") catch _ {}
}
