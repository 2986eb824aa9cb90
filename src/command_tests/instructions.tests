// A quiz's instructions, which get no marks.

import server/scenarios { CommandResult, run_command }
import ../main { break_warning, refusal, with_empty_disk, write_course }

test "an instruction gets no marks, but its words do anywhere else" with scenarios {
  with_empty_disk(() => {
    write_course(
      "known: 我 喝\ninstruction: 选词填空\nweek:\ntext: a.txt\n"
        + "instruction: 对 / 错  # true or false\n",
      "填空\n茶\n",
      "选词填空：我喝茶。对 / 错\n选词填空。\n对，我喝。\n",
    )
    expect run_command("c") == CommandResult {
      exit_code: 1,
      stdout: """
        Week 1
          a.txt:1: \{选词填空}：我|喝|[茶]。\{对 / 错}
            茶: never taught; unfamiliar character 茶
          a.txt:3: [对]，我|喝。
            对: never taught; unfamiliar character 对

        Passages: 2 untaught, 0 uncertain.
        Taught words: 0 never used again, 0 too long without review.

        """,
    }
  })
}

test "instructions that overlap or touch share one pair of braces" with scenarios {
  with_empty_disk(() => {
    write_course(
      "known: 我 你\ninstruction: 第一题\ninstruction: 选词\ninstruction: 词填空\n"
        + "instruction: 选词\ninstruction: 听写\nweek:\ntext: a.txt\n",
      "第一\n填空\n",
      "你选词填空我选词\n第一题选词 选词\n",
    )
    expect run_command("c --all") == CommandResult {
      stdout: """
        Week 1
          a.txt:1: 你\{选词填空}我\{选词}
          a.txt:2: \{第一题选词} \{选词}

        Passages: 0 untaught, 0 uncertain.
        Taught words: 0 never used again, 0 too long without review.

        """,
    }
  })
}

test "a taught word in an instruction is still a use" with scenarios {
  with_empty_disk(() => {
    write_course(
      "instruction: 请看书回答\nphrase: 看+书\nweek:\nwords: 看 茶\n"
        + "text: a.txt\nweek:\nwords: 书\ntext: a.txt\n",
      "看书\n回答\n",
      "请看书回答。\n",
    )
    expect run_command("c") == CommandResult {
      exit_code: 1,
      stdout: """
        Week 1
          Every word is known.

        Week 2
          Every word is known.

        Never used again
          茶: taught in week 1

        Passages: 0 untaught, 0 uncertain.
        Taught words: 1 never used again, 0 too long without review.

        """,
    }
  })
}

test "an instruction matches its look-alikes, and is shown as it's written" with scenarios {
  with_empty_disk(() => {
    write_course(
      "known: 我\ninstruction: 第1题:两人一组\nweek:\ntext: a.txt\n",
      "一组\n",
      "第１题：两⼈一\u{200b}组。我\n",
    )
    expect run_command("c --all") == CommandResult {
      stdout: """
        Week 1
          a.txt:1: \{第１题：两⼈一\u{200b}组}。我

        Passages: 0 untaught, 0 uncertain.
        Taught words: 0 never used again, 0 too long without review.

        """,
    }
  })
}

test "an instruction matches full-width signs, and any of three spaces" with scenarios {
  with_empty_disk(() => {
    write_course(
      "instruction: 写出价钱(¥)\ninstruction: 换成￡\ninstruction: 对 / 错\nweek:\ntext: a.txt\n",
      "价钱\n",
      "写出价钱（￥）\n换成£\n对\u{3000}/\u{a0}错\n对  / 错\n",
    )
    expect run_command("c --all") == CommandResult {
      exit_code: 1,
      stdout: """
        Week 1
          a.txt:1: \{写出价钱（￥）}
          a.txt:2: \{换成£}
          a.txt:3: \{对\u{3000}/\u{a0}错}
          a.txt:4: [对]  / [错]
            对: never taught; unfamiliar character 对
            错: never taught; unfamiliar character 错

        Passages: 2 untaught, 0 uncertain.
        Taught words: 0 never used again, 0 too long without review.

        """,
    }
  })
}

test "an instruction needs its spaces and one line, and stops no warning" with scenarios {
  with_empty_disk(() => {
    write_course(
      "known: 填 空\ninstruction: 对 / 错\ninstruction: 请填空\nweek:\ntext: a.txt\n",
      "填空\n",
      "对/错\n请填\n空\n",
    )
    expect run_command("c") == CommandResult {
      exit_code: 1,
      stdout: """
        Week 1
          a.txt:1: [对]/[错]
            对: never taught; unfamiliar character 对
            错: never taught; unfamiliar character 错
          a.txt:2: [请]|填
            请: never taught; unfamiliar character 请

        Passages: 3 untaught, 0 uncertain.
        Taught words: 0 never used again, 0 too long without review.

        """,
      stderr: break_warning("a.txt:2", "填空", 1),
    }
  })
}

test "an instruction's edge divides no word, for marks or for review" with scenarios {
  with_empty_disk(() => {
    write_course(
      "instruction: 选词填空\nweek:\nwords: 空气 选词\ntext: a.txt\n",
      "空气\n",
      "选词填空气\n",
    )
    expect run_command("c") == CommandResult {
      exit_code: 1,
      stdout: """
        Week 1
          a.txt:1: 选词|[填]|空气
            填: never taught; unfamiliar character 填

        Passages: 1 untaught, 0 uncertain.
        Taught words: 0 never used again, 0 too long without review.

        """,
    }
  })
}

test "an instruction that cuts a word is ordinary text" with scenarios {
  with_empty_disk(() => {
    write_course(
      "known: 这 是 例 子 反 误\ninstruction: 例\ninstruction: 对 / 错\nweek:\ntext: a.txt\n",
      "例子\n反对\n错误\n",
      "这是例子\n反对 / 错误\n例：这是例子。对 / 错\n",
    )
    expect run_command("c --all") == CommandResult {
      exit_code: 1,
      stdout: """
        Week 1
          a.txt:1: 这|是|[例子]
            例子: never taught; new combination of familiar characters
          a.txt:2: [反对] / [错误]
            反对: never taught; unfamiliar character 对
            错误: never taught; unfamiliar character 错
          a.txt:3: \{例}：这|是|[例子]。\{对 / 错}
            例子: never taught; new combination of familiar characters

        Passages: 4 untaught, 0 uncertain.
        Taught words: 0 never used again, 0 too long without review.

        """,
    }
  })
}

test "no instruction counts inside an uncertain passage, a taught word or a phrase" with scenarios {
  with_empty_disk(() => {
    write_course(
      "known: 研究 生命 对不起 看 书\ninstruction: 研究\ninstruction: 对\ninstruction: 请看\n"
        + "phrase: 看+书\nweek:\ntext: a.txt\n",
      "研究生\n命\n看书\n",
      "研究生命\n对不起，对。\n研究：生命\n请看书\n请看：书\n",
    )
    expect run_command("c --all") == CommandResult {
      exit_code: 1,
      stdout: """
        Week 1
          a.txt:1: [?研究|生命]
            uncertain: known as 研究|生命, but not as 研究生|命
              研究生: never taught; new combination of familiar characters
              命: never taught; familiar character, new as a word by itself
          a.txt:2: 对不起，\{对}。
          a.txt:3: \{研究}：生命
          a.txt:4: [请]|看|书
            请: never taught; unfamiliar character 请
          a.txt:5: \{请看}：书

        Passages: 1 untaught, 1 uncertain.
        Taught words: 0 never used again, 0 too long without review.

        """,
    }
  })
}

test "no word is found inside a number or a Latin word that an instruction cuts" with scenarios {
  with_empty_disk(() => {
    write_course(
      "known: 2月 T恤 卡拉OK 卡\ninstruction: 第1\ninstruction: A题\nweek:\ntext: a.txt\n",
      "月\n",
      "第12月，卡拉OKA题，第1T恤\n",
    )
    expect run_command("c").stdout.lines()[1]
      == "  a.txt:1: \{第1}2[月]，卡|[拉]OK\{A题}，\{第1}T恤"
  })
}

test "an instruction adds nothing to --phrases" with scenarios {
  with_empty_disk(() => {
    write_course(
      "known: 我 看 书 写 字\ninstruction: 请看书，写字。\nweek:\ntext: a.txt\n",
      "看书\n写字\n",
      "请看书，写字。\n我看书。\n",
    )
    expect run_command("c --phrases")
      == CommandResult { exit_code: 1, stdout: "# phrase: 看+书  # 1 line, first at a.txt:2\n" }
  })
}

test "--phrases offers a word that an instruction cuts" with scenarios {
  with_empty_disk(() => {
    write_course(
      "known: 例 子 句\ninstruction: 例\ninstruction: 例句\nweek:\ntext: a.txt\n",
      "例子\n例句\n",
      "例句：例子\n例：例句\n",
    )
    expect run_command("c --phrases")
      == CommandResult { exit_code: 1, stdout: "# phrase: 例+子  # 1 line, first at a.txt:1\n" }
  })
}

test "an instruction with no Chinese is refused, with its line and the reason" with scenarios {
  with_empty_disk(() => {
    write_course(
      "known: 我\nweek:\ninstruction: True / False  # 对 / 错\ntext: a.txt\n",
      "我\n",
      "我\n",
    )
    expect run_command(each("c", "c --phrases"))
      == refusal("plan.txt:3: the instruction \"True / False\" has no Chinese character")
  })
}
