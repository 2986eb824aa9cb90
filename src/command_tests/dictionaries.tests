// The layouts of a dictionary, and the warnings about lines that can't be read.

import server/scenarios { CommandResult, run_command, write_file }
import ../main { with_empty_disk, write_course }

fn skipped_warning(lines: Str, first: Int) -> Text {
  "untaught: warning: skipped {lines} of the dictionary with no Chinese word at the start, "
    + "first at line {first}\n"
}

fn unread_warning(lines: Str, first: Int) -> Text {
  "untaught: warning: couldn't read all of the Chinese on {lines} of the dictionary, "
    + "first at line {first}\n"
}

test "a dictionary's word counts even if its pinyin follows with no space" with scenarios {
  with_empty_disk(() => {
    entry = each("西东xi1dong1", "西東 西东[xi1 dong1]")
    write_course("known: 东 西\nweek:\ntext: a.txt\n", entry, "西东")
    result = run_command("c")
    expect (result.stdout.lines()[1], result.stderr) == ("  a.txt:1: [西东]", "")
  })
}

test "half of a saying in CC-CEDICT isn't a word, but each half of a plain line is" with scenarios {
  with_empty_disk(() => {
    write_course(
      "known: 我 好好 学习 东 西 大 学\nweek:\ntext: a.txt\n",
      """
        好好學習，天天向上 好好学习，天天向上 [hao3 hao3 xue2 xi2 , tian1 tian1 xiang4 shang4] /study hard and improve every day/
        东西，大学
        """,
      "我好好学习。\n东西，大学\n",
    )
    expect run_command("c --all") == CommandResult {
      exit_code: 1,
      stdout: """
        Week 1
          a.txt:1: 我|好好|学习。
          a.txt:2: [东西]，[大学]
            东西: never taught; new combination of familiar characters
            大学: never taught; new combination of familiar characters

        Passages: 2 untaught, 0 uncertain.
        Taught words: 0 never used again, 0 too long without review.

        """,
    }
  })
}

test "a spreadsheet's row isn't a saying, and lists its word" with scenarios {
  with_empty_disk(() => {
    write_course(
      "known: 东 西 大 学 生 好好 学习\nweek:\ntext: a.txt\n",
      """
        大,dà,big
        东西,dōng xi,名词,thing [noun]
        大學,大学,da4 xue2,university/CL:個|个[ge4]
        学生,xué sheng,student,我是学生。,[sound:xuesheng.mp3]
        好好學習，天天向上 好好学习，天天向上 [hao3 hao3 xue2 xi2 , tian1 tian1 xiang4 shang4] /study hard and improve every day/
        """,
      "东西，大学，学生\n好好学习\n",
    )
    expect run_command("c --all") == CommandResult {
      exit_code: 1,
      stdout: """
        Week 1
          a.txt:1: [东西]，[大学]，[学生]
            东西: never taught; new combination of familiar characters
            大学: never taught; new combination of familiar characters
            学生: never taught; new combination of familiar characters
          a.txt:2: 好好|学习

        Passages: 3 untaught, 0 uncertain.
        Taught words: 0 never used again, 0 too long without review.

        """,
    }
  })
}

test "a dictionary's words are read after a bar, or after Chinese in brackets" with scenarios {
  with_empty_disk(() => {
    write_course(
      "known: 东 西 大 学 生 再 见 火 车\nweek:\ntext: a.txt\n",
      "學生 | 学生 | xuésheng\n再見｜再见\n大学、爸爸（爸）、东西\n大学 一点(儿) 火车\n",
      "学生，再见\n东西，火车\n",
    )
    expect run_command("c") == CommandResult {
      exit_code: 1,
      stdout: """
        Week 1
          a.txt:1: [学生]，[再见]
            学生: never taught; new combination of familiar characters
            再见: never taught; new combination of familiar characters
          a.txt:2: [东西]，[火车]
            东西: never taught; new combination of familiar characters
            火车: never taught; new combination of familiar characters

        Passages: 4 untaught, 0 uncertain.
        Taught words: 0 never used again, 0 too long without review.

        """,
      stderr: unread_warning("2 lines", 3),
    }
  })
}

test "Chinese that a dictionary's line leaves unlisted gets a warning, and no more" with scenarios {
  with_empty_disk(() => {
    (last_line, lines) = each(("大学、学生。\n", "2 lines"), ("", "1 line"))
    write_course(
      "known: 东 西 学 生\nweek:\ntext: a.txt\n",
      "# 词典\n大学 dàxué 高等学校。\n一点(儿) 东西\n東西 (东西) dōngxi\n{last_line}",
      "东西，学生\n",
    )
    expect run_command("c --all") == CommandResult {
      stdout: """
        Week 1
          a.txt:1: 东|西，学|生

        Passages: 0 untaught, 0 uncertain.
        Taught words: 0 never used again, 0 too long without review.

        """,
      stderr: skipped_warning("1 line", 3) + unread_warning(lines, 4),
    }
  })
}

test "a dictionary's line goes on after a #, or toneless pinyin that touches" with scenarios {
  with_empty_disk(() => {
    write_course(
      "known: 大 学 生 火 车 东 西\nweek:\ntext: a.txt\n",
      "大学da4xue2 学生\n火车 # 东西\n",
      "大学，学生，火车，东西\n",
    )
    expect run_command("c") == CommandResult {
      exit_code: 1,
      stdout: """
        Week 1
          a.txt:1: [大学]，[学生]，[火车]，东|西
            大学: never taught; new combination of familiar characters
            学生: never taught; new combination of familiar characters
            火车: never taught; new combination of familiar characters

        Passages: 3 untaught, 0 uncertain.
        Taught words: 0 never used again, 0 too long without review.

        """,
      stderr: unread_warning("1 line", 2),
    }
  })
}

test "--dictionary replaces the course's own, and a heading is skipped" with scenarios {
  with_empty_disk(() => {
    write_course("known: 东 西 大 学\nweek:\ntext: a.txt\n", "大学\n", "东西，大学\n")
    write_file("words.csv", "word,pinyin\n东西,dōngxi\n")
    expect run_command("c -d words.csv") == CommandResult {
      exit_code: 1,
      stdout: """
        Week 1
          a.txt:1: [东西]，大|学
            东西: never taught; new combination of familiar characters

        Passages: 1 untaught, 0 uncertain.
        Taught words: 0 never used again, 0 too long without review.

        """,
      stderr: skipped_warning("1 line", 1),
    }
  })
}
