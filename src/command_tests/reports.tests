// The report's layout and exit code, and the options that change them.

import server/scenarios { CommandResult, run_command, write_file }
import ../main { with_empty_disk, write_course }

const directions = "week: Directions\nwords: 东 西\ntext: a.txt\n"
const shopping = "week: Shopping\nwords: 东西\ntext: b.txt\n"

// Writes a course that has the texts for `directions` and `shopping`, and these weeks.
fn write_weeks(weeks: Str) {
  write_course("known: 我 买\n{weeks}", "东西\n", "东，西。\n", "东，西，\n我买东西。\n")
}

test "a course with nothing to report exits with 0" with scenarios {
  with_empty_disk(() => {
    write_weeks(directions + shopping)
    expect run_command("c") == CommandResult {
      stdout: """
        Week 1: Directions
          Every word is known.

        Week 2: Shopping
          Every word is known.

        Passages: 0 untaught, 0 uncertain.
        Taught words: 0 never used again, 0 too long without review.

        """,
    }
  })
}

test "swapping two weeks makes words early" with scenarios {
  with_empty_disk(() => {
    write_weeks(shopping + directions)
    expect run_command("c") == CommandResult {
      exit_code: 1,
      stdout: """
        Week 1: Shopping
          b.txt:1: [东]，[西]，
            东: early, taught in week 2; familiar character, new as a word by itself
            西: early, taught in week 2; familiar character, new as a word by itself

        Week 2: Directions
          Every word is known.

        Never used again
          东西: taught in week 1

        Passages: 2 untaught, 0 uncertain.
        Taught words: 1 never used again, 0 too long without review.

        """,
    }
  })
}

test "an uncertain passage is a finding, and control characters aren't printed" with scenarios {
  with_empty_disk(() => {
    write_course(
      "known: 研究 生命\nweek:\nwords: 东\ntext: a.txt\n",
      "研究生\n命\n",
      "\u{feff}东\r\n\u{1b}\t研究生命\r\n",
    )
    result = run_command("c")
    expect result.exit_code == 1
    expect result.stdout.contains("  a.txt:2: \u{fffd}\t[?研究|生命]\n")
    expect result.stdout.contains("Passages: 0 untaught, 1 uncertain.")
  })
}

test "each untaught passage is counted, and a line explains it once" with scenarios {
  with_empty_disk(() => {
    write_course(
      "known: 研究 命 东西\nweek:\ntext: a.txt\n",
      "研究生\n生命\n熊猫\n東西 东西 [dong1 xi5] /thing/\n",
      "研究生命\n熊猫，熊猫\n東西，东西\n",
    )
    expect run_command("c") == CommandResult {
      exit_code: 1,
      stdout: """
        Week 1
          a.txt:1: [研究生|命]
            not known however it's divided: 研究生|命 or 研究|生命
              研究生: never taught; unfamiliar character 生
              生命: never taught; unfamiliar character 生
          a.txt:2: [熊猫]，[熊猫]
            熊猫: never taught; unfamiliar characters 熊 猫
          a.txt:3: [東西]，东西
            東西: never taught; unfamiliar character 東

        Passages: 4 untaught, 0 uncertain.
        Taught words: 0 never used again, 0 too long without review.

        """,
    }
  })
}

test "a word may go unused for three weeks, or as many as --max-gap says" with scenarios {
  with_empty_disk(() => {
    write_weeks(directions + "week:\n".repeat(3) + shopping)
    expect run_command("c").exit_code == 0
    expect run_command("c --max-gap 2").exit_code == 1
    write_weeks(directions + "week:\n".repeat(4) + shopping)
    expect run_command("c").exit_code == 1
    expect run_command("c --max-gap 4").exit_code == 0
    expect run_command("c --max-gap=-1").exit_code == 2
  })
}

test "a word's gaps are listed together, with the weeks that possibly use it" with scenarios {
  with_empty_disk(() => {
    write_course(
      "known: 研究\nweek: Greetings\nwords: 你 生命 好\ntext: a.txt\nweek: Science\ntext: b.txt\n"
        + "week: Holiday\nweek: Review\ntext: a.txt\nweek:\ntext: c.txt\nweek:\n",
      "研究生\n命\n",
      "你，生命，好\n",
      "研究生命，好\n",
    )
    write_file("c/c.txt", "好\n")
    expect run_command("c --max-gap 1") == CommandResult {
      exit_code: 1,
      stdout: """
        Week 1: Greetings
          Every word is known.

        Week 2: Science
          b.txt:1: [?研究|生命]，好
            uncertain: known as 研究|生命, but not as 研究生|命
              研究生: never taught; new combination of familiar characters
              命: never taught; familiar character, new as a word by itself

        Week 3: Holiday
          No texts.

        Week 4: Review
          Every word is known.

        Week 5
          Every word is known.

        Week 6
          No texts.

        More than 1 week without review
          你: taught in week 1, unused in weeks 2-3, weeks 5-6
          生命: taught in week 1, unused in weeks 2-3, weeks 5-6 (possibly used in week 2, where the text divides more than one way)

        Passages: 0 untaught, 1 uncertain.
        Taught words: 0 never used again, 2 too long without review.

        """,
    }
  })
}

test "--all shows the known lines too, which aren't findings" with scenarios {
  with_empty_disk(() => {
    write_weeks(directions + shopping)
    result = run_command("c --all")
    expect result.exit_code == 0
    expect result.stdout.contains(
      "Week 2: Shopping\n  b.txt:1: 东，西，\n  b.txt:2: 我|买|东西。\n\n"
    )
  })
}

test "a line keeps the spaces at both of its ends" with scenarios {
  with_empty_disk(() => {
    space = each("  ", "\t", "\u{3000}\u{3000}")
    write_course("known: 我 买\nweek:\ntext: a.txt\n", "东西\n", "{space}我买东西{space}\n")
    expect run_command("c").stdout.lines()[1] == "  a.txt:1: {space}我|买|[东西]{space}"
  })
}
