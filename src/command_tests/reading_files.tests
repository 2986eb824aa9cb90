// Which files are read, where their lines end, and which are refused.

import server/scenarios { CommandResult, run_command, write_file }
import ../main { refusal, with_empty_disk, write_course }

test "a bad plan is refused" with scenarios {
  with_empty_disk(() => {
    expect run_command("none/") == refusal("none/plan.txt: no such file or folder")
    write_course("week:\nwords: 好 hǎo", "东西\n")
    expect run_command("c")
      == refusal("plan.txt:2: \"hǎo\" isn't a Chinese word. Put any pinyin or notes after a #")
  })
}

test "a bar doesn't separate the plan's words, as it does the dictionary's" with scenarios {
  with_empty_disk(() => {
    write_course("week:\nwords: 爸爸|爸\ntext: a.txt\n", "爸爸|爸\n", "爸爸\n")
    expect run_command("c")
      == refusal("plan.txt:2: \"爸爸|爸\" isn't a Chinese word. Put any pinyin or notes after a #")
  })
}

test "a text that can't be read is refused" with scenarios {
  with_empty_disk(() => {
    write_course("week:\ntext: a.txt", "东西\n")
    in_gbk: List<u8> = [0xb6, 0xab]
    write_file("c/a.txt", in_gbk)
    expect run_command("c")
      == refusal("c/a.txt: it isn't UTF-8 text. Save it as plain text, in UTF-8")
    write_file("c/plan.txt", "week:\ntext: gone.txt")
    expect run_command("c") == refusal("c/gone.txt: no such file or folder")
    write_file("c/plan.txt", "week:\ntext: ../secret")
    expect run_command("c") == refusal("../secret: this isn't inside the course's folder")
  })
}

test "a text outside the course's folder is refused, even if it exists" with scenarios {
  with_empty_disk(() => {
    write_course("known: 我\nweek:\ntext: ../a.txt\n", "我\n")
    write_file("a.txt", "我\n")
    expect run_command("c") == refusal("../a.txt: this isn't inside the course's folder")
  })
}

test "a week checks a text once, however its name is spelled" with scenarios {
  with_empty_disk(() => {
    write_course("week:\ntext: a.txt\nweek:\ntext: a.txt\n", "东西\n", "东，西。\n")
    once = run_command("c")
    expect once.stdout.count("  a.txt:1: ") == 2
    again = each("a.txt", "./a.txt", ".//a.txt")
    write_file("c/plan.txt", "week:\ntext: a.txt\ntext: {again}\nweek:\ntext: a.txt\n")
    expect run_command("c") == once
  })
}

test "a lone CR ends a line" with scenarios {
  with_empty_disk(() => {
    write_course("known: 东 西\nweek:\ntext: a.txt\n", "命,mìng\r西东,xīdōng\r", "东\r西东\r")
    expect run_command("c").stdout.contains("  a.txt:2: [西东]\n")
  })
}

test "a text may mix its line endings, be named twice, or have no Chinese" with scenarios {
  with_empty_disk(() => {
    write_course(
      "known: 我\nweek:\ntext: a.txt\ntext: ./a.txt\ntext: b.txt\n",
      "茶\n",
      "我\r\n我\r茶\n",
      "Read aloud.\n",
    )
    expect run_command("c") == CommandResult {
      exit_code: 1,
      stdout: """
        Week 1
          a.txt:3: [茶]
            茶: never taught; unfamiliar character 茶

        Passages: 1 untaught, 0 uncertain.
        Taught words: 0 never used again, 0 too long without review.

        """,
      stderr: "untaught: warning: b.txt has no Chinese characters\n",
    }
  })
}

test "a line separator doesn't hide the rest of the plan or the dictionary" with scenarios {
  with_empty_disk(() => {
    write_course(
      "known: 东 西\nweek:\n# The quiz\u{2028}text: a.txt",
      "命,mìng\u{2028}西东,xīdōng",
      "西东",
    )
    expect run_command("c").stdout.lines()[1] == "  a.txt:1: [西东]"
  })
}

test "an empty dictionary is refused, and doubtful files get a warning" with scenarios {
  with_empty_disk(() => {
    write_course("week:\ntext: a.txt\ntext: b.txt\n", "东西\n", "east", "东西\n")
    write_file("words.csv", "word,pinyin\n")
    expect run_command("c -d words.csv")
      == refusal("no line of the dictionary begins with a Chinese word")
    write_file("words.csv", "word,pinyin\n东西,dōngxi\n")
    expect run_command("c -d words.csv").stderr.lines() == [
      "untaught: warning: skipped 1 line of the dictionary with no Chinese word at the start, first at line 1",
      "untaught: warning: a.txt has no Chinese characters",
    ]
  })
}

test "words pass unnoticed in the ways that README.md gives as limits" with scenarios {
  with_empty_disk(() => {
    write_course(
      "week:\nwords: 星期日/天\ntext: a.txt\nweek:\nknown: 大 学 东 西\ntext: a.txt\n",
      "大学\n东西HSK1\n",
      "大(dà)学(xué)\n东西\n天，星期日\n",
      "熊猫\n",
    )
    expect run_command("c --all") == CommandResult {
      stdout: """
        Week 1
          a.txt:1: 大(dà)学(xué)
          a.txt:2: 东|西
          a.txt:3: 天，星期日

        Week 2
          a.txt:1: 大(dà)学(xué)
          a.txt:2: 东|西
          a.txt:3: 天，星期日

        Passages: 0 untaught, 0 uncertain.
        Taught words: 0 never used again, 0 too long without review.

        """,
    }
  })
}

const only_one_dictionary = "--dictionary may be given only once (see --help)"

test "a second dictionary is refused" with scenarios {
  with_empty_disk(() => {
    write_course("known: 东 西\nweek:\ntext: a.txt\n", "大学\n", "东西\n")
    write_file("x.txt", "东西\n")
    write_file("y.txt", "大学\n")
    expect run_command("c --dictionary x.txt -d y.txt") == refusal(only_one_dictionary)
  })
}

test "a dictionary that's named is used, or else the command is refused" with scenarios {
  with_empty_disk(() => {
    write_course("known: 东 西\nweek:\ntext: a.txt\n", "大学\n", "东西\n")
    write_file("x.txt", "东西\n")
    write_file("y.txt", "大学\n")
    spellings: List<Text> = ["--dictionary ", "--dictionary=", "-d ", "-d"]
    first = "{spellings[each(0..4)]}x.txt"

    // Any other option may still be repeated.
    rest = each("c", "--phrases c --phrases", "--all --max-gap 1 c --all --max-gap 2")
    expect run_command("{first} {rest}").exit_code == 1
    for second in spellings {
      for file in ["x.txt", "y.txt", "gone.txt", "y.txt -d x.txt"] {
        expect run_command("{first} {rest} {second}{file}") == refusal(only_one_dictionary)
      }
    }
  })
}

test "the help doesn't offer a second dictionary" with scenarios {
  with_empty_disk(() => {
    result = run_command(each("--help", "-h"))
    expect (result.exit_code, result.stderr) == (0, "")
    expect result.stdout.contains("FILE  use this in place of COURSE/dictionary.txt\n")
  })
}
