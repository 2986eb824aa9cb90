// Helpers for the tests in command_tests/, which run the real main on a simulated machine.

import server/scenarios { CommandResult, run_command, write_file }

pub fn with_empty_disk(scene: fn()) { scenarios.run(main, autostart: false, scene) }

// Writes a course in the folder c. Its texts are a.txt and b.txt.
pub fn write_course(plan_text: Str, dictionary: Str, a: Str = "", b: Str = "") {
  write_file("c/plan.txt", plan_text)
  write_file("c/dictionary.txt", dictionary)
  write_file("c/a.txt", a)
  write_file("c/b.txt", b)
}

pub fn refusal(message: Str) -> CommandResult {
  CommandResult { exit_code: 2, stderr: "untaught: {message}\n" }
}

pub fn break_warning(place: Str, word: Str, week: Int) -> Text {
  "untaught: warning: {place}: {word} may be broken across lines, and isn't known in week {week}\n"
}

const directions = "week: Directions\nwords: 东 西\ntext: a.txt\n"
const shopping = "week: Shopping\nwords: 东西\ntext: b.txt\n"

// Writes a course that has the texts for `directions` and `shopping`, and these weeks.
fn write_weeks(weeks: Str) {
  write_course("known: 我 买\n{weeks}", "东西\n", "东，西。\n", "东，西，\n我买东西。\n")
}

test "a course with nothing to report exits with 0" with scenarios {
  with_empty_disk(() => {
    write_weeks(directions + shopping)
    expect run_command("c") == CommandResult {
      stdout: """
        Week 1: Directions
          Every word is known.

        Week 2: Shopping
          Every word is known.

        Passages: 0 untaught, 0 uncertain.
        Taught words: 0 never used again, 0 too long without review.

        """,
    }
  })
}

test "swapping two weeks makes words early" with scenarios {
  with_empty_disk(() => {
    write_weeks(shopping + directions)
    expect run_command("c") == CommandResult {
      exit_code: 1,
      stdout: """
        Week 1: Shopping
          b.txt:1: [东]，[西]，
            东: early, taught in week 2; familiar character, new as a word by itself
            西: early, taught in week 2; familiar character, new as a word by itself

        Week 2: Directions
          Every word is known.

        Never used again
          东西: taught in week 1

        Passages: 2 untaught, 0 uncertain.
        Taught words: 1 never used again, 0 too long without review.

        """,
    }
  })
}

test "an uncertain passage is a finding, and control characters aren't printed" with scenarios {
  with_empty_disk(() => {
    write_course(
      "known: 研究 生命\nweek:\nwords: 东\ntext: a.txt\n",
      "研究生\n命\n",
      "\u{feff}东\r\n\u{1b}\t研究生命\r\n",
    )
    result = run_command("c")
    expect result.exit_code == 1
    expect result.stdout.contains("  a.txt:2: \u{fffd}\t[?研究|生命]\n")
    expect result.stdout.contains("Passages: 0 untaught, 1 uncertain.")
  })
}

test "a bad plan is refused" with scenarios {
  with_empty_disk(() => {
    expect run_command("none/") == refusal("none/plan.txt: no such file or folder")
    write_course("week:\nwords: 好 hǎo", "东西\n")
    expect run_command("c")
      == refusal("plan.txt:2: \"hǎo\" isn't a Chinese word. Put any pinyin or notes after a #")
  })
}

test "a text that can't be read is refused" with scenarios {
  with_empty_disk(() => {
    write_course("week:\ntext: a.txt", "东西\n")
    in_gbk: List<u8> = [0xb6, 0xab]
    write_file("c/a.txt", in_gbk)
    expect run_command("c")
      == refusal("c/a.txt: it isn't UTF-8 text. Save it as plain text, in UTF-8")
    write_file("c/plan.txt", "week:\ntext: gone.txt")
    expect run_command("c") == refusal("c/gone.txt: no such file or folder")
    write_file("c/plan.txt", "week:\ntext: ../secret")
    expect run_command("c") == refusal("../secret: this isn't inside the course's folder")
  })
}

test "a week checks a text once, however its name is spelled" with scenarios {
  with_empty_disk(() => {
    write_course("week:\ntext: a.txt\nweek:\ntext: a.txt\n", "东西\n", "东，西。\n")
    once = run_command("c")
    expect once.stdout.count("  a.txt:1: ") == 2
    again = each("a.txt", "./a.txt", ".//a.txt")
    write_file("c/plan.txt", "week:\ntext: a.txt\ntext: {again}\nweek:\ntext: a.txt\n")
    expect run_command("c") == once
  })
}

test "an empty dictionary is refused, and doubtful files get a warning" with scenarios {
  with_empty_disk(() => {
    write_course("week:\ntext: a.txt\ntext: b.txt\n", "东西\n", "east", "东西\n")
    write_file("words.csv", "word,pinyin\n")
    expect run_command("c -d words.csv")
      == refusal("no line of the dictionary begins with a Chinese word")
    write_file("words.csv", "word,pinyin\n东西,dōngxi\n")
    expect run_command("c -d words.csv").stderr.lines() == [
      "untaught: warning: skipped 1 line of the dictionary with no Chinese word at the start, first at line 1",
      "untaught: warning: a.txt has no Chinese characters",
    ]
  })
}

const only_one_dictionary = "--dictionary may be given only once (see --help)"

test "a second dictionary is refused" with scenarios {
  with_empty_disk(() => {
    write_course("known: 东 西\nweek:\ntext: a.txt\n", "大学\n", "东西\n")
    write_file("x.txt", "东西\n")
    write_file("y.txt", "大学\n")
    expect run_command("c --dictionary x.txt -d y.txt") == refusal(only_one_dictionary)
  })
}

test "a dictionary that's named is used, or else the command is refused" with scenarios {
  with_empty_disk(() => {
    write_course("known: 东 西\nweek:\ntext: a.txt\n", "大学\n", "东西\n")
    write_file("x.txt", "东西\n")
    write_file("y.txt", "大学\n")
    spellings: List<Text> = ["--dictionary ", "--dictionary=", "-d ", "-d"]
    first = "{spellings[each(0..4)]}x.txt"

    // Any other option may still be repeated.
    rest = each("c", "--phrases c --phrases", "--all --max-gap 1 c --all --max-gap 2")
    expect run_command("{first} {rest}").exit_code == 1
    for second in spellings {
      for file in ["x.txt", "y.txt", "gone.txt", "y.txt -d x.txt"] {
        expect run_command("{first} {rest} {second}{file}") == refusal(only_one_dictionary)
      }
    }
  })
}

test "the help doesn't offer a second dictionary" with scenarios {
  with_empty_disk(() => {
    result = run_command(each("--help", "-h"))
    expect (result.exit_code, result.stderr) == (0, "")
    expect result.stdout.contains("FILE  use this in place of COURSE/dictionary.txt\n")
  })
}

test "a word may go unused for three weeks, or as many as --max-gap says" with scenarios {
  with_empty_disk(() => {
    write_weeks(directions + "week:\n".repeat(3) + shopping)
    expect run_command("c").exit_code == 0
    expect run_command("c --max-gap 2").exit_code == 1
    write_weeks(directions + "week:\n".repeat(4) + shopping)
    expect run_command("c").exit_code == 1
    expect run_command("c --max-gap 4").exit_code == 0
    expect run_command("c --max-gap=-1").exit_code == 2
  })
}

test "--all shows the known lines too, which aren't findings" with scenarios {
  with_empty_disk(() => {
    write_weeks(directions + shopping)
    result = run_command("c --all")
    expect result.exit_code == 0
    expect result.stdout.contains(
      "Week 2: Shopping\n  b.txt:1: 东，西，\n  b.txt:2: 我|买|东西。\n\n"
    )
  })
}

test "a line keeps the spaces at both of its ends" with scenarios {
  with_empty_disk(() => {
    space = each("  ", "\t", "\u{3000}\u{3000}")
    write_course("known: 我 买\nweek:\ntext: a.txt\n", "东西\n", "{space}我买东西{space}\n")
    expect run_command("c").stdout.lines()[1] == "  a.txt:1: {space}我|买|[东西]{space}"
  })
}

test "a lone CR ends a line" with scenarios {
  with_empty_disk(() => {
    write_course("known: 东 西\nweek:\ntext: a.txt\n", "命,mìng\r西东,xīdōng\r", "东\r西东\r")
    expect run_command("c").stdout.contains("  a.txt:2: [西东]\n")
  })
}

test "a line separator doesn't hide the rest of the plan or the dictionary" with scenarios {
  with_empty_disk(() => {
    write_course(
      "known: 东 西\nweek:\n# The quiz\u{2028}text: a.txt",
      "命,mìng\u{2028}西东,xīdōng",
      "西东",
    )
    expect run_command("c").stdout.lines()[1] == "  a.txt:1: [西东]"
  })
}
