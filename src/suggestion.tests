fn cut(listed: Str, word: Str) -> Text? {
  lexicon = Lexicon(listed.words().map(part => "{part}"))
  fewest_parts(lexicon, word.char_list()).map(parts => parts.join("+"))
}

test "a word is cut into the fewest parts, even if the first is then shorter" {
  expect cut("一 一二 三 四 二三四", "一二三四") == "一+二三四"
}

test "on a tie, the first part is the longest, and then the second" {
  expect cut("大 生 大学 学生", "大学生") == "大学+生"
  expect cut("一 二 四 二三 三四", "一二三四") == "一+二三+四"
}

test "all of the word has to be cut into listed words" {
  expect cut("水", "水果") == none
  expect cut("一二 一 二三", "一二三") == "一+二三"
}

test "no cut falls between two digits or two letters" {
  expect cut("第1 2月", "第12月") == none
  expect cut("卡拉O K歌", "卡拉OK歌") == none
  expect cut("第1 T恤", "第1T恤") == "第1+T恤"
}
