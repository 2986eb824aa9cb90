// Rulings on phrases, and the candidates that --phrases offers for them.

import server/scenarios { CommandResult, run_command, write_file }
import ../main { break_warning, refusal, with_empty_disk, write_course }

test "a phrase is read as its parts, and is a use of each" with scenarios {
  with_empty_disk(() => {
    write_course(
      "known: 我 买 东 西\nphrase: 不+是 看+书  # plain enough\n"
        + "week:\nwords: 不 是 看\ntext: a.txt\nweek:\nwords: 书\ntext: b.txt\n",
      "不是\n看书\n东西\n",
      "我看书。\n",
      "不是我看书。\n我买东西。\n",
    )
    expect run_command("c --all") == CommandResult {
      exit_code: 1,
      stdout: """
        Week 1
          a.txt:1: 我|[看|书]。
            书: early, taught in week 2; unfamiliar character 书

        Week 2
          b.txt:1: 不|是|我|看|书。
          b.txt:2: 我|买|[东西]。
            东西: never taught; new combination of familiar characters

        Passages: 2 untaught, 0 uncertain.
        Taught words: 0 never used again, 0 too long without review.

        """,
    }
  })
}

test "a part may be a phrase, and a phrase teaches nothing and lists no word" with scenarios {
  with_empty_disk(() => {
    write_course(
      "known: 二 五 喝 大 学\nweek:\nphrase: 二十＋五，二+十、喝+茶\ntext: a.txt\n"
        + "week:\nwords: 十\ntext: b.txt\nphrase: 二+十 大+学\n",
      "二十五\n二十\n喝茶\n",
      "二十五\n喝茶\n大学\n",
      "二十五\n",
    )
    expect run_command("c --all") == CommandResult {
      exit_code: 1,
      stdout: """
        Week 1
          a.txt:1: [二|十|五]
            十: early, taught in week 2; unfamiliar character 十
          a.txt:2: [喝|茶]
            茶: never taught; unfamiliar character 茶
          a.txt:3: 大|学

        Week 2
          b.txt:1: 二|十|五

        Passages: 2 untaught, 0 uncertain.
        Taught words: 0 never used again, 0 too long without review.

        """,
    }
  })
}

test "divisions that come out the same count as one, and others still disagree" with scenarios {
  with_empty_disk(() => {
    write_course(
      "known: 四 二\nphrase: 这+个 四+十 十+二\n"
        + "week:\nwords: 这 个 人\ntext: a.txt\nweek:\nwords: 十\ntext: b.txt\n",
      "这个\n个人\n四十\n十二\n",
      "四十二\n",
      "这个人\n四十二\n",
    )
    expect run_command("c --all") == CommandResult {
      exit_code: 1,
      stdout: """
        Week 1
          a.txt:1: [四|十|二]
            十: early, taught in week 2; unfamiliar character 十

        Week 2
          b.txt:1: [?这|个|人]
            uncertain: known as 这|个|人, but not as 这|个人
              个人: never taught; new combination of familiar characters
          b.txt:2: 四|十|二

        Never used again
          个: taught in week 1 (possibly used in week 2, where the text divides more than one way)
          人: taught in week 1 (possibly used in week 2, where the text divides more than one way)

        Passages: 1 untaught, 1 uncertain.
        Taught words: 2 never used again, 0 too long without review.

        """,
    }
  })
}

test "a phrase that's broken across lines gets no warning, but its part does" with scenarios {
  with_empty_disk(() => {
    write_course(
      "known: 我 不 想 要 买 东 西\nphrase: 不+想 买+东西\nweek:\ntext: a.txt\n",
      "不想\n想要\n买东西\n东西\n",
      "我不想要。\n我买东西。\n我买东\n西。\n{each("", "我不\n想。\n")}",
    )
    expect run_command("c") == CommandResult {
      exit_code: 1,
      stdout: """
        Week 1
          a.txt:1: 我|[?不|想|要]。
            uncertain: known as 不|想|要, but not as 不|想要
              想要: never taught; new combination of familiar characters
          a.txt:2: 我|[买|东西]。
            东西: never taught; new combination of familiar characters

        Passages: 1 untaught, 1 uncertain.
        Taught words: 0 never used again, 0 too long without review.

        """,
      stderr: break_warning("a.txt:3", "东西", 1),
    }
  })
}

test "a bad phrase is refused, with its line and the reason" with scenarios {
  with_empty_disk(() => {
    write_course(
      "known: 你 好\nphrase: 你+好\nweek:\ntext: a.txt\nweek:\nwords: 你好\n",
      "你好\n",
      "你好\n",
    )
    expect run_command("c") == refusal(
      "plan.txt:2: the phrase \"你+好\" spells 你好, which the plan also lists as a word"
    )

    write_course("known: 人\nweek:\ntext: a.txt\nphrase: 中国+人\n", "中国人\n", "中国人\n")
    expect run_command("c") == refusal(
      "plan.txt:4: the phrase \"中国+人\" has the part 中国, which is in neither the dictionary nor the plan's words"
    )

    write_file("c/plan.txt", "week:\nphrase: 中国人\n")
    expect run_command("c")
      == refusal("plan.txt:2: the phrase \"中国人\" isn't two or more Chinese words joined by +")

    write_file("c/plan.txt", "phrase: 第1+2月\nweek:\n")
    expect run_command("c")
      == refusal("plan.txt:1: the phrase \"第1+2月\" has a + between two digits or two letters")
  })
}

test "--phrases lists the candidates, with the most used first" with scenarios {
  with_empty_disk(() => {
    write_course(
      "known: 我 不 是 东 西 大 学 生 大学 学生 水 二 五\nphrase: 二十+五\n"
        + "week:\ntext: a.txt\nweek:\nwords: 们 十 不是\ntext: a.txt\ntext: b.txt\n",
      "我们\n东西\n大学生\n水果\n二十五\n二十\n",
      "不是水果。\n我们，我们。\n",
      "大学生，东西\n二十五\n东西\n",
    )
    expect run_command("c --phrases{each("", " --all --max-gap 0")}") == CommandResult {
      exit_code: 1,
      stdout: """
        # phrase: 我+们  # 2 lines, first at a.txt:2
        # phrase: 东+西  # 2 lines, first at b.txt:1
        # phrase: 大学+生  # 1 line, first at b.txt:1
        # phrase: 二+十  # 1 line, first at b.txt:2

        """,
    }
  })
}

test "--phrases prints nothing if there's no candidate, whatever else is untaught" with scenarios {
  with_empty_disk(() => {
    write_course(
      "known: 不 是 水\n# phrase: 东+西  # 1 line, first at a.txt:1\n"
        + "phrase: 不+是  # 1 line, first at a.txt:1\nweek:\ntext: a.txt\n",
      "不是\n水果\n",
      "不是水果。\n",
    )
    expect run_command("c --phrases --all") == CommandResult {}
  })
}

test "--phrases warns and refuses as usual, and prints no control character" with scenarios {
  with_empty_disk(() => {
    write_course("known: 东 西\nweek:\ntext: #\u{1b}.txt\ntext: a.txt\n", "东西\n", "东\n西")
    write_file("c/#\u{1b}.txt", "东西\n".repeat(1000))
    expect run_command("c --phrases") == CommandResult {
      exit_code: 1,
      stdout: "# phrase: 东+西  # 1000 lines, first at #\u{fffd}.txt:1\n",
      stderr: break_warning("a.txt:1", "东西", 1),
    }

    write_file("c/plan.txt", "week:\nphrase: 东西\n")
    expect run_command("c --phrases")
      == refusal("plan.txt:2: the phrase \"东西\" isn't two or more Chinese words joined by +")
  })
}
