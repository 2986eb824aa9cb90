// Helpers for the tests in command_tests/, which run the real main on a simulated machine.

import server/scenarios { CommandResult, run_command, write_file }

pub fn with_empty_disk(scene: fn()) { scenarios.run(main, autostart: false, scene) }

// Writes a course in the folder c. Its texts are a.txt and b.txt.
pub fn write_course(plan_text: Str, dictionary: Str, a: Str = "", b: Str = "") {
  write_file("c/plan.txt", plan_text)
  write_file("c/dictionary.txt", dictionary)
  write_file("c/a.txt", a)
  write_file("c/b.txt", b)
}

pub fn refusal(message: Str) -> CommandResult {
  CommandResult { exit_code: 2, stderr: "untaught: {message}\n" }
}

pub fn break_warning(place: Str, word: Str, week: Int) -> Text {
  "untaught: warning: {place}: {word} may be broken across lines, and isn't known in week {week}\n"
}

const directions = "week: Directions\nwords: 东 西\ntext: a.txt\n"
const shopping = "week: Shopping\nwords: 东西\ntext: b.txt\n"

// Writes a course that has the texts for `directions` and `shopping`, and these weeks.
fn write_weeks(weeks: Str) {
  write_course("known: 我 买\n{weeks}", "东西\n", "东，西。\n", "东，西，\n我买东西。\n")
}

test "a course with nothing to report exits with 0" with scenarios {
  with_empty_disk(() => {
    write_weeks(directions + shopping)
    expect run_command("c") == CommandResult {
      stdout: """
        Week 1: Directions
          Every word is known.

        Week 2: Shopping
          Every word is known.

        Passages: 0 untaught, 0 uncertain.
        Taught words: 0 never used again, 0 too long without review.

        """,
    }
  })
}

test "swapping two weeks makes words early" with scenarios {
  with_empty_disk(() => {
    write_weeks(shopping + directions)
    expect run_command("c") == CommandResult {
      exit_code: 1,
      stdout: """
        Week 1: Shopping
          b.txt:1: [东]，[西]，
            东: early, taught in week 2; familiar character, new as a word by itself
            西: early, taught in week 2; familiar character, new as a word by itself

        Week 2: Directions
          Every word is known.

        Never used again
          东西: taught in week 1

        Passages: 2 untaught, 0 uncertain.
        Taught words: 1 never used again, 0 too long without review.

        """,
    }
  })
}

test "an uncertain passage is a finding, and control characters aren't printed" with scenarios {
  with_empty_disk(() => {
    write_course(
      "known: 研究 生命\nweek:\nwords: 东\ntext: a.txt\n",
      "研究生\n命\n",
      "\u{feff}东\r\n\u{1b}\t研究生命\r\n",
    )
    result = run_command("c")
    expect result.exit_code == 1
    expect result.stdout.contains("  a.txt:2: \u{fffd}\t[?研究|生命]\n")
    expect result.stdout.contains("Passages: 0 untaught, 1 uncertain.")
  })
}

test "a bad plan is refused" with scenarios {
  with_empty_disk(() => {
    expect run_command("none/") == refusal("none/plan.txt: no such file or folder")
    write_course("week:\nwords: 好 hǎo", "东西\n")
    expect run_command("c")
      == refusal("plan.txt:2: \"hǎo\" isn't a Chinese word. Put any pinyin or notes after a #")
  })
}

test "a text that can't be read is refused" with scenarios {
  with_empty_disk(() => {
    write_course("week:\ntext: a.txt", "东西\n")
    in_gbk: List<u8> = [0xb6, 0xab]
    write_file("c/a.txt", in_gbk)
    expect run_command("c")
      == refusal("c/a.txt: it isn't UTF-8 text. Save it as plain text, in UTF-8")
    write_file("c/plan.txt", "week:\ntext: gone.txt")
    expect run_command("c") == refusal("c/gone.txt: no such file or folder")
    write_file("c/plan.txt", "week:\ntext: ../secret")
    expect run_command("c") == refusal("../secret: this isn't inside the course's folder")
  })
}

test "a week checks a text once, however its name is spelled" with scenarios {
  with_empty_disk(() => {
    write_course("week:\ntext: a.txt\nweek:\ntext: a.txt\n", "东西\n", "东，西。\n")
    once = run_command("c")
    expect once.stdout.count("  a.txt:1: ") == 2
    again = each("a.txt", "./a.txt", ".//a.txt")
    write_file("c/plan.txt", "week:\ntext: a.txt\ntext: {again}\nweek:\ntext: a.txt\n")
    expect run_command("c") == once
  })
}

test "an empty dictionary is refused, and doubtful files get a warning" with scenarios {
  with_empty_disk(() => {
    write_course("week:\ntext: a.txt\ntext: b.txt\n", "东西\n", "east", "东西\n")
    write_file("words.csv", "word,pinyin\n")
    expect run_command("c -d words.csv")
      == refusal("no line of the dictionary begins with a Chinese word")
    write_file("words.csv", "word,pinyin\n东西,dōngxi\n")
    expect run_command("c -d words.csv").stderr.lines() == [
      "untaught: warning: skipped 1 line of the dictionary with no Chinese word at the start, first at line 1",
      "untaught: warning: a.txt has no Chinese characters",
    ]
  })
}

const only_one_dictionary = "--dictionary may be given only once (see --help)"

test "a second dictionary is refused" with scenarios {
  with_empty_disk(() => {
    write_course("known: 东 西\nweek:\ntext: a.txt\n", "大学\n", "东西\n")
    write_file("x.txt", "东西\n")
    write_file("y.txt", "大学\n")
    expect run_command("c --dictionary x.txt -d y.txt") == refusal(only_one_dictionary)
  })
}

test "a dictionary that's named is used, or else the command is refused" with scenarios {
  with_empty_disk(() => {
    write_course("known: 东 西\nweek:\ntext: a.txt\n", "大学\n", "东西\n")
    write_file("x.txt", "东西\n")
    write_file("y.txt", "大学\n")
    spellings: List<Text> = ["--dictionary ", "--dictionary=", "-d ", "-d"]
    first = "{spellings[each(0..4)]}x.txt"

    // Any other option may still be repeated.
    rest = each("c", "--phrases c --phrases", "--all --max-gap 1 c --all --max-gap 2")
    expect run_command("{first} {rest}").exit_code == 1
    for second in spellings {
      for file in ["x.txt", "y.txt", "gone.txt", "y.txt -d x.txt"] {
        expect run_command("{first} {rest} {second}{file}") == refusal(only_one_dictionary)
      }
    }
  })
}

test "the help doesn't offer a second dictionary" with scenarios {
  with_empty_disk(() => {
    result = run_command(each("--help", "-h"))
    expect (result.exit_code, result.stderr) == (0, "")
    expect result.stdout.contains("FILE  use this in place of COURSE/dictionary.txt\n")
  })
}

test "a word may go unused for three weeks, or as many as --max-gap says" with scenarios {
  with_empty_disk(() => {
    write_weeks(directions + "week:\n".repeat(3) + shopping)
    expect run_command("c").exit_code == 0
    expect run_command("c --max-gap 2").exit_code == 1
    write_weeks(directions + "week:\n".repeat(4) + shopping)
    expect run_command("c").exit_code == 1
    expect run_command("c --max-gap 4").exit_code == 0
    expect run_command("c --max-gap=-1").exit_code == 2
  })
}

test "--all shows the known lines too, which aren't findings" with scenarios {
  with_empty_disk(() => {
    write_weeks(directions + shopping)
    result = run_command("c --all")
    expect result.exit_code == 0
    expect result.stdout.contains(
      "Week 2: Shopping\n  b.txt:1: 东，西，\n  b.txt:2: 我|买|东西。\n\n"
    )
  })
}

test "a line keeps the spaces at both of its ends" with scenarios {
  with_empty_disk(() => {
    space = each("  ", "\t", "\u{3000}\u{3000}")
    write_course("known: 我 买\nweek:\ntext: a.txt\n", "东西\n", "{space}我买东西{space}\n")
    expect run_command("c").stdout.lines()[1] == "  a.txt:1: {space}我|买|[东西]{space}"
  })
}

test "a lone CR ends a line" with scenarios {
  with_empty_disk(() => {
    write_course("known: 东 西\nweek:\ntext: a.txt\n", "命,mìng\r西东,xīdōng\r", "东\r西东\r")
    expect run_command("c").stdout.contains("  a.txt:2: [西东]\n")
  })
}

test "a line separator doesn't hide the rest of the plan or the dictionary" with scenarios {
  with_empty_disk(() => {
    write_course(
      "known: 东 西\nweek:\n# The quiz\u{2028}text: a.txt",
      "命,mìng\u{2028}西东,xīdōng",
      "西东",
    )
    expect run_command("c").stdout.lines()[1] == "  a.txt:1: [西东]"
  })
}

test "a dictionary's word counts even if its pinyin follows with no space" with scenarios {
  with_empty_disk(() => {
    entry = each("西东xi1dong1", "西東 西东[xi1 dong1]")
    write_course("known: 东 西\nweek:\ntext: a.txt\n", entry, "西东")
    result = run_command("c")
    expect (result.stdout.lines()[1], result.stderr) == ("  a.txt:1: [西东]", "")
  })
}

test "a look-alike matches its character, whichever file it's in" with scenarios {
  with_empty_disk(() => {
    (listed, written) = (each("人", "\u{2f08}"), each("人", "\u{200b}\u{2f08}"))
    write_course(
      "known: 大\nweek:\nwords: {listed}\ntext: a.txt\n",
      "大{listed}\n",
      "大{written}，{written}\n",
    )
    expect run_command("c").stdout.lines() == [
      "Week 1",
      "  a.txt:1: [大{written}]，{written}",
      "    大人: never taught; new combination of familiar characters",
      "",
      "Passages: 1 untaught, 0 uncertain.",
      "Taught words: 0 never used again, 0 too long without review.",
    ]
  })
}

test "emphasis dots or a stray backspace don't hide a word" with scenarios {
  with_empty_disk(() => {
    (written, shown) =
      each(("东\u{323}西\u{323}", "东\u{323}西\u{323}"), ("东\u{8}西", "东\u{fffd}西"))
    write_course("week:\nwords: 东 西\ntext: a.txt\nweek:\nwords: 东西\n", "东西\n", written)
    expect run_command("c").stdout.lines()[1..3] == [
      "  a.txt:1: [{shown}]",
      "    东西: early, taught in week 2; new combination of familiar characters",
    ]
  })
}

test "a word isn't found inside a number or a Latin word" with scenarios {
  with_empty_disk(() => {
    write_course(
      "known: 超 快\nweek:\nwords: 2月\ntext: a.txt\nweek:\ntext: b.txt\n",
      "月\nB超\n",
      "2月\n",
      "12月\nUSB超快\n",
    )
    expect run_command("c --all") == CommandResult {
      exit_code: 1,
      stdout: """
        Week 1
          a.txt:1: 2月

        Week 2
          b.txt:1: 12[月]
            月: never taught; familiar character, new as a word by itself
          b.txt:2: USB超|快

        Never used again
          2月: taught in week 1

        Passages: 1 untaught, 0 uncertain.
        Taught words: 1 never used again, 0 too long without review.

        """,
    }
  })
}

test "a word may begin or end between a digit and a letter, but not two letters" with scenarios {
  with_empty_disk(() => {
    write_course(
      "known: 卡 拉\nweek:\ntext: a.txt\n",
      "T恤\n卡拉OK\n",
      "3T恤\n卡拉OK2\n卡拉OKＡＹ\n",
    )
    expect run_command("c --all") == CommandResult {
      exit_code: 1,
      stdout: """
        Week 1
          a.txt:1: 3[T恤]
            T恤: never taught; unfamiliar character 恤
          a.txt:2: [卡拉OK]2
            卡拉OK: never taught; new combination of familiar characters
          a.txt:3: 卡|拉OKＡＹ

        Passages: 2 untaught, 0 uncertain.
        Taught words: 0 never used again, 0 too long without review.

        """,
    }
  })
}

test "radicals and name dots from a PDF match, and are shown as they're written" with scenarios {
  with_empty_disk(() => {
    write_course(
      "known: 东 西 再见 长 ⻔ 马克‧吐温\nweek:\ntext: a.txt\n",
      each("东西\n", "东⻄\n"),
      "⻢克・吐温，再⻅！\n⻓门\n东⻄\n",
    )
    expect run_command("c --all") == CommandResult {
      exit_code: 1,
      stdout: """
        Week 1
          a.txt:1: ⻢克・吐温，再⻅！
          a.txt:2: ⻓|门
          a.txt:3: [东⻄]
            东西: never taught; new combination of familiar characters

        Passages: 1 untaught, 0 uncertain.
        Taught words: 0 never used again, 0 too long without review.

        """,
    }
  })
}

test "half of a saying in CC-CEDICT isn't a word, but each half of a plain line is" with scenarios {
  with_empty_disk(() => {
    write_course(
      "known: 我 好好 学习 东 西 大 学\nweek:\ntext: a.txt\n",
      """
        好好學習，天天向上 好好学习，天天向上 [hao3 hao3 xue2 xi2 , tian1 tian1 xiang4 shang4] /study hard and improve every day/
        东西，大学
        """,
      "我好好学习。\n东西，大学\n",
    )
    expect run_command("c --all") == CommandResult {
      exit_code: 1,
      stdout: """
        Week 1
          a.txt:1: 我|好好|学习。
          a.txt:2: [东西]，[大学]
            东西: never taught; new combination of familiar characters
            大学: never taught; new combination of familiar characters

        Passages: 2 untaught, 0 uncertain.
        Taught words: 0 never used again, 0 too long without review.

        """,
    }
  })
}

test "a spreadsheet's row isn't a saying, and lists its word" with scenarios {
  with_empty_disk(() => {
    write_course(
      "known: 东 西 大 学 生 好好 学习\nweek:\ntext: a.txt\n",
      """
        大,dà,big
        东西,dōng xi,名词,thing [noun]
        大學,大学,da4 xue2,university/CL:個|个[ge4]
        学生,xué sheng,student,我是学生。,[sound:xuesheng.mp3]
        好好學習，天天向上 好好学习，天天向上 [hao3 hao3 xue2 xi2 , tian1 tian1 xiang4 shang4] /study hard and improve every day/
        """,
      "东西，大学，学生\n好好学习\n",
    )
    expect run_command("c --all") == CommandResult {
      exit_code: 1,
      stdout: """
        Week 1
          a.txt:1: [东西]，[大学]，[学生]
            东西: never taught; new combination of familiar characters
            大学: never taught; new combination of familiar characters
            学生: never taught; new combination of familiar characters
          a.txt:2: 好好|学习

        Passages: 3 untaught, 0 uncertain.
        Taught words: 0 never used again, 0 too long without review.

        """,
    }
  })
}

fn unread_warning(lines: Str, first: Int) -> Text {
  "untaught: warning: couldn't read all of the Chinese on {lines} of the dictionary, "
    + "first at line {first}\n"
}

test "a dictionary's words are read after a bar, or after Chinese in brackets" with scenarios {
  with_empty_disk(() => {
    write_course(
      "known: 东 西 大 学 生 再 见 火 车\nweek:\ntext: a.txt\n",
      "學生 | 学生 | xuésheng\n再見｜再见\n大学、爸爸（爸）、东西\n大学 一点(儿) 火车\n",
      "学生，再见\n东西，火车\n",
    )
    expect run_command("c") == CommandResult {
      exit_code: 1,
      stdout: """
        Week 1
          a.txt:1: [学生]，[再见]
            学生: never taught; new combination of familiar characters
            再见: never taught; new combination of familiar characters
          a.txt:2: [东西]，[火车]
            东西: never taught; new combination of familiar characters
            火车: never taught; new combination of familiar characters

        Passages: 4 untaught, 0 uncertain.
        Taught words: 0 never used again, 0 too long without review.

        """,
      stderr: unread_warning("2 lines", 3),
    }
  })
}

test "Chinese that a dictionary's line leaves unlisted gets a warning, and no more" with scenarios {
  with_empty_disk(() => {
    (last_line, lines) = each(("大学、学生。\n", "2 lines"), ("", "1 line"))
    write_course(
      "known: 东 西 学 生\nweek:\ntext: a.txt\n",
      "# 词典\n大学 dàxué 高等学校。\n一点(儿) 东西\n東西 (东西) dōngxi\n{last_line}",
      "东西，学生\n",
    )
    expect run_command("c --all") == CommandResult {
      stdout: """
        Week 1
          a.txt:1: 东|西，学|生

        Passages: 0 untaught, 0 uncertain.
        Taught words: 0 never used again, 0 too long without review.

        """,
      stderr: "untaught: warning: skipped 1 line of the dictionary with no Chinese word at the "
        + "start, first at line 3\n{unread_warning(lines, 4)}",
    }
  })
}
