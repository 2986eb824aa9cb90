// The warning about a word that may be broken across lines.

import server/scenarios { CommandResult, run_command }
import ../main { break_warning, with_empty_disk, write_course }

test "an untaught word that's broken across lines gets a warning, and no mark" with scenarios {
  with_empty_disk(() => {
    (text, warnings) = each(
      ("我买东\n西。\n", break_warning("a.txt:1", "东西", 1)),
      ("东\n\n西\n东\n\u{3000}西\n东 西\n", ""),
    )
    write_course(
      "known: 我 买 东 西\nweek:\ntext: a.txt\n",
      "东西\n",
      text.replace("\n", each("\n", "\r\n", "\r")),
    )
    expect run_command("c") == CommandResult {
      stdout: """
        Week 1
          Every word is known.

        Passages: 0 untaught, 0 uncertain.
        Taught words: 0 never used again, 0 too long without review.

        """,
      stderr: warnings,
    }
  })
}

test "a break's warning names its longest untaught word" with scenarios {
  with_empty_disk(() => {
    write_course(
      "known: 我 是 大 学 生\nweek:\ntext: a.txt\nweek:\nwords: 大学生\n",
      "大学\n",
      "我是我。\n我是大 \n学生。\n",
    )
    expect run_command("c --all") == CommandResult {
      exit_code: 1,
      stdout: """
        Week 1
          a.txt:1: 我|是|我。
          a.txt:2: 我|是|大\u{20}
          a.txt:3: 学|生。

        Week 2
          No texts.

        Never used again
          大学生: taught in week 2

        Passages: 0 untaught, 0 uncertain.
        Taught words: 1 never used again, 0 too long without review.

        """,
      stderr: break_warning("a.txt:2", "大学生", 1),
    }
  })
}

test "a break gets a warning in each week until it's taught, in the report's order" with scenarios {
  with_empty_disk(() => {
    both = "week:\ntext: b.txt\ntext: a.txt\ntext: ./b.txt\n"
    write_course(
      "{both}week:\ntext: a.txt\n{both}words: 东西\n",
      "东西\n",
      "西东\n西",
      "东\n西东\n西东",
    )
    expect run_command("c").stderr
      == break_warning("b.txt:1", "东西", 1)
        + break_warning("b.txt:2", "东西", 1)
        + break_warning("a.txt:1", "东西", 1)
        + break_warning("a.txt:1", "东西", 2)
  })
}
