import random

test "a dictionary may be a plain list, a table or CC-CEDICT" {
  dictionary = parse("""
    \u{feff}# 词典
    你好 再见

    东西 1234 n
    学生,xuésheng,student
    書 书 [shu1] /book/CL:本[ben3]/ 册
    本\tběn\tmeasure word for 杂志
    """)
  expect dictionary.words == Set.of(["你好", "再见", "东西", "学生", "書", "书", "本"])
  expect dictionary.skipped_line_numbers == []
}

test "a dictionary's lines that don't begin with a word are counted" {
  dictionary = parse("word,pinyin\r\n好,hǎo\r\n3 你\r\n")
  expect dictionary == Dictionary { words: Set.of(["好"]), skipped_line_numbers: [1, 3] }
}

test "a word's own letters are kept, and those that may be pinyin are left off too" {
  expect listed_words(each("卡拉OK", "卡拉OK(kǎlā)")) == ["卡拉OK"]
  expect listed_words("打call") == ["打", "打call"]
  expect listed_words("北京Běijīng") == ["北京"]
}

test "an example sentence isn't a word, and nor is part of a field that has more Chinese" {
  dictionary = parse("学生 我是学生。\n好 你好吗？\n书(shū) 杂志\n一点(儿)")
  expect dictionary == Dictionary {
    words: Set.of(["学生", "好", "书"]),
    skipped_line_numbers: [4],
    partly_read_line_numbers: [1, 2],
  }
}

test "a saying in CC-CEDICT's format lists no word, and isn't counted as skipped" {
  line = each(
    "一不做，二不休 一不做，二不休 [yi1 bu4 zuo4 , er4 bu4 xiu1] /see 一 [yi1]/",
    "一不做,二不休 一不做,二不休[yī bù zuò, èr bù xiū]",
    "OK，好嗎？ OK，好吗？ [O K , hao3 ma5]",
  )
  expect parse(line) == Dictionary { words: Set(), skipped_line_numbers: [] }
}

fn words_listed_by(line: Str) -> Text { parse(line).words.keys().join(" ") }

// Each of these lines lacks something that a saying has.
test words_listed_by {
  "东西，大学 老师，学生"        => "东西 大学 老师 学生"
  "东西，大学 [dong1 xi1]"       => "东西 大学"
  "东西，大学 老师 [lao3 shi1]"  => "东西 大学 老师"
  "老师 东西，大学 [lao3 shi1]"  => "老师 东西 大学"
  "東西， 东西， [dong1 xi1]"    => "東西 东西"
  "东，西 南，北 大，小 [dong1]" => "东 西 南 北 大 小"
  "东，西 南，北 [方向]"         => "东 西 南 北"
  "东，西 南，北 [1]"            => "东 西 南 北"
  "东，西 南，北 [dong1"         => "东 西 南 北"
  "东西,dōng xi,thing [noun]"    => "东西"
  "东西,大学 老师们,书 [noun]"   => "东西 大学 老师们 书"
  "东西,n 東西,n [HSK1]"         => "东西"
}

// What may follow a row's words, first and then later.
const first_cells: List<Text> = ["dōngxi", "dōng xi", "DONG1 XI5", "thing", "a thing", "n 東西"]

const later_cells: List<Text> = [
  "",
  "n",
  "名词",
  "東西",
  "12",
  "我买东西。",
  "名词 东西",
  "thing [noun]",
  "n [HSK1]",
  "CL:個|个[ge4]",
  "[sound:a.mp3]",
]

test "a row lists exactly the words before its pinyin or English, whatever follows that" {
  words: List<Text> = each(["东西"], ["東西", "东西"], ["T恤"])
  separator = each(",", "，", ", ", "\t")
  expected = parse(words.join(" "))
  for first in first_cells {
    for second in later_cells {
      for third in later_cells {
        row = (words + [first, second, third]).join(separator)
        expect (row, parse(row)) == (row, expected)
      }
    }
  }
}

// After an entry, a line's words go on, or have ended, or its pinyin or English has begun.
type Next = words | no_words | notes

// A dictionary's entry, where _ stands for a word of its own. `lists` is what it adds if it's read.
table Entry    | written: Str       | lists: Str | starts_in_chinese: Bool | next: Next {
  word         | "_"                | "_"        | true                    | :words
  initial      | "T_"               | "T_"       | true                    | :words
  capitals     | "_OK"              | "_OK"      | true                    | :words
  variant      | "_（儿）"          | ""         | true                    | :words
  variants     | "T_(儿、子 头)"    | ""         | true                    | :words
  bracketed    | "(_)"              | ""         | true                    | :words
  nested       | "(_(儿) 子)"       | ""         | true                    | :words
  unclosed     | "_(儿"             | ""         | true                    | :no_words
  sentence     | "T_。"             | ""         | true                    | :no_words
  label        | "[_]"              | ""         | true                    | :no_words
  numbered     | "_(1)"             | "_"        | true                    | :no_words
  number       | "12"               | ""         | false                   | :no_words
  zhuyin       | "ㄉㄚ"             | ""         | false                   | :no_words
  with_pinyin  | "_dōngxi"          | "_"        | true                    | :notes
  with_note    | "_(dong xi，名词)" | "_"        | true                    | :notes
  run_together | "T_xù名词"         | ""         | true                    | :notes
  pinyin       | "ài_"              | ""         | false                   | :notes
  english      | "n(_)"             | ""         | false                   | :notes
}

// Writes `entries` on one line, and returns it with what a dictionary of that line has to be.
fn line_of(entries: [Entry], separator: Str) -> (Text, Dictionary) {
  var written = List<Text>(), words = Set<Text>(), next = Next.words, loses_chinese = false
  for at, entry in entries {
    word = ["东西", "大学", "老师"][at]
    written.push(entry.written.replace("_", word))
    if next is :notes { continue }

    if next is :words and not entry.lists.is_empty() {
      words.add(entry.lists.replace("_", word))
    } else if entry.starts_in_chinese {
      loses_chinese = true
    }

    if entry.next is not :words { next = entry.next }
  }

  var expected = Dictionary { words, skipped_line_numbers: [] }
  if loses_chinese { expected.partly_read_line_numbers.push(1) }
  if entries[0].lists.is_empty() {
    expected = Dictionary { words: Set(), skipped_line_numbers: [1] }
  }

  (written.join(separator), expected)
}

test "a line of any three entries lists the right words, and is counted if it loses Chinese" {
  separator = each(" ", "、", "|", " ｜ ")
  for first in Entry.all {
    for second in Entry.all {
      for third in Entry.all {
        (line, expected) = line_of([first, second, third], separator)
        expect (line, parse(line)) == (line, expected)
      }
    }
  }
}

// Each Chinese character is used once, and Latin letters only as part of a word.
test "no Chinese before a line's pinyin is dropped in silence, whatever's around it" (seed: u64) {
  var rng = random.new(seed)
  signs = " \t、，|｜()（）[]【】。！：-#·12①Ⅱ".char_list()
  chinese = "一二三四五六七八".char_list().first_items(1 + rng.below(8))
  var line = ""
  for character in chinese {
    line.add("{["", "", "", "T", "pH"][rng.below(5)]}{character}")
    for _ in 0..rng.below(3) { line.push_char(signs[rng.below(signs.size)]) }
  }

  dictionary = parse(line + ["", " dōng 东", "(east)东"][rng.below(3)])
  is_lost = chinese.any(character => not dictionary.words.any(it => it.contains("{character}")))
  expect dictionary.skipped_line_numbers + dictionary.partly_read_line_numbers
    == if is_lost { [1] } else { [] }
}
