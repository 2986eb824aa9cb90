fn words_at_start(text: Str) -> List<Text> {
  lexicon = Lexicon(["研究生", "研", "生命", "研究生", "T恤"])
  spelling = characters.standard_spelling(text)
  lexicon.word_sizes(spelling.char_list()).map(size => "{spelling.first_chars(size)} {size}")
}

expect words_at_start("研究生命") == ["研 1", "研究生 3"]
expect words_at_start("研究") == ["研 1"]
expect words_at_start("Ｔ\u{200b}恤") == ["T恤 2"]
expect words_at_start("我研究") == []
expect words_at_start("") == []
