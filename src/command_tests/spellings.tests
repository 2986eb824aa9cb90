// Look-alikes, characters that take up no room, and words that have digits or letters.

import server/scenarios { CommandResult, run_command }
import ../main { with_empty_disk, write_course }

test "a look-alike matches its character, whichever file it's in" with scenarios {
  with_empty_disk(() => {
    (listed, written) = (each("人", "\u{2f08}"), each("人", "\u{200b}\u{2f08}"))
    write_course(
      "known: 大\nweek:\nwords: {listed}\ntext: a.txt\n",
      "大{listed}\n",
      "大{written}，{written}\n",
    )
    expect run_command("c").stdout.lines() == [
      "Week 1",
      "  a.txt:1: [大{written}]，{written}",
      "    大人: never taught; new combination of familiar characters",
      "",
      "Passages: 1 untaught, 0 uncertain.",
      "Taught words: 0 never used again, 0 too long without review.",
    ]
  })
}

test "radicals and name dots from a PDF match, and are shown as they're written" with scenarios {
  with_empty_disk(() => {
    write_course(
      "known: 东 西 再见 长 ⻔ 马克‧吐温\nweek:\ntext: a.txt\n",
      each("东西\n", "东⻄\n"),
      "⻢克・吐温，再⻅！\n⻓门\n东⻄\n",
    )
    expect run_command("c --all") == CommandResult {
      exit_code: 1,
      stdout: """
        Week 1
          a.txt:1: ⻢克・吐温，再⻅！
          a.txt:2: ⻓|门
          a.txt:3: [东⻄]
            东西: never taught; new combination of familiar characters

        Passages: 1 untaught, 0 uncertain.
        Taught words: 0 never used again, 0 too long without review.

        """,
    }
  })
}

test "emphasis dots or a stray backspace don't hide a word" with scenarios {
  with_empty_disk(() => {
    (written, shown) =
      each(("东\u{323}西\u{323}", "东\u{323}西\u{323}"), ("东\u{8}西", "东\u{fffd}西"))
    write_course("week:\nwords: 东 西\ntext: a.txt\nweek:\nwords: 东西\n", "东西\n", written)
    expect run_command("c").stdout.lines()[1..3] == [
      "  a.txt:1: [{shown}]",
      "    东西: early, taught in week 2; new combination of familiar characters",
    ]
  })
}

test "a word isn't found inside a number or a Latin word" with scenarios {
  with_empty_disk(() => {
    write_course(
      "known: 超 快\nweek:\nwords: 2月\ntext: a.txt\nweek:\ntext: b.txt\n",
      "月\nB超\n",
      "2月\n",
      "12月\nUSB超快\n",
    )
    expect run_command("c --all") == CommandResult {
      exit_code: 1,
      stdout: """
        Week 1
          a.txt:1: 2月

        Week 2
          b.txt:1: 12[月]
            月: never taught; familiar character, new as a word by itself
          b.txt:2: USB超|快

        Never used again
          2月: taught in week 1

        Passages: 1 untaught, 0 uncertain.
        Taught words: 1 never used again, 0 too long without review.

        """,
    }
  })
}

test "a word may begin or end between a digit and a letter, but not two letters" with scenarios {
  with_empty_disk(() => {
    write_course(
      "known: 卡 拉\nweek:\ntext: a.txt\n",
      "T恤\n卡拉OK\n",
      "3T恤\n卡拉OK2\n卡拉OKＡＹ\n",
    )
    expect run_command("c --all") == CommandResult {
      exit_code: 1,
      stdout: """
        Week 1
          a.txt:1: 3[T恤]
            T恤: never taught; unfamiliar character 恤
          a.txt:2: [卡拉OK]2
            卡拉OK: never taught; new combination of familiar characters
          a.txt:3: 卡|拉OKＡＹ

        Passages: 2 untaught, 0 uncertain.
        Taught words: 0 never used again, 0 too long without review.

        """,
    }
  })
}
