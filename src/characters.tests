test "rare characters and 〇 are Chinese, but punctuation and pinyin aren't" {
  expect is_chinese(each('人', '學', '〇', '𠮷'))
  expect not is_chinese(each('。', '，', '、', 'ǎ', 'A', '3', ' '))
}

test "look-alikes and invisible characters don't change a word's spelling" {
  expect standard_spelling("大\u{2f08}") == "大人"
  expect standard_spelling("\u{f967}好") == "不好"
  expect standard_spelling("Ｔ恤") == "T恤"
  expect standard_spelling("\u{feff}东\u{200b}西\u{e0100}") == "东西"
}

test "traditional characters and circled numbers keep their spelling" {
  expect standard_spelling("東西㊀") == "東西㊀"
}

test "an invisible character belongs to the glyph before it" {
  expect glyphs("东\u{200b}a")
    == [Glyph { start: 0, end: 6, standard: '东' }, Glyph { start: 6, end: 7, standard: 'a' }]
}

test "the glyphs rejoin into the text" (text: Text) {
  expect glyphs(text).map(glyph => text[glyph.start..glyph.end]).join("") == text
}

test "every unified ideograph is Chinese, and no two are taken for each other" {
  for (first, last) in [(0x3400, 0x4dbf), (0x4e00, 0x9fff), (0x20000, 0x2a6df)] {
    for code in first..=last {
      character = Char.of(u32(code)) else never
      expect is_chinese(character) and standard_spelling("{character}") == "{character}"
    }
  }
}

// The plan's words are checked in their standard spelling, and a text's as they're written. Unicode
// has assigned nothing between these two ranges.
test "a standard form is its own, and is Chinese just if the character is" {
  for (first, last) in [(0, 0x3_ffff), (0xe_0000, 0xe_0fff)] {
    for code in first..=last {
      character = Char.of(u32(code)) else continue
      spelling = standard_spelling("{character}")
      expect has_chinese(spelling) == is_chinese(character)
      expect standard_spelling(spelling) == spelling
    }
  }
}

// The teacher's list of look-alikes that NFKC misses, each followed by what it has to match.
const listed_look_alikes = """
  ⺠民 ⻁虎 ⻄西 ⻅见 ⻆角 ⻉贝 ⻋车 ⻑長 ⻓长 ⻔门 ⻘青 ⻙韦 ⻚页 ⻛风
  ⻜飞 ⻝食 ⻢马 ⻣骨 ⻤鬼 ⻥鱼 ⻦鸟 ⻧卤 ⻨麦 ⻩黄 ⻬齐 ⻮齿 ⻰龙 ・· ‧·
  """

test "every look-alike matches its character, and no other character changes" {
  listed = Map.of(listed_look_alikes.words().map(pair => pair.char_list()), it => (it[0], it[1]))
  var misjudged = List<Char>()
  for code in 0..=0x3_ffff {
    character = Char.of(u32(code)) else continue
    if is_ignored(character) { continue }

    var expected = "{listed.get(character) else character}"
    has_ordinary_form = code is 0xff01..=0xff60 | 0xffe0..=0xffe6 | 0x3000 | 0xa0
    if unicode.script(character) is :han or has_ordinary_form { expected = unicode.nfkc(expected) }
    if character == '￣' { expected = "\u{af}" }  // NFKC takes this apart too.
    if standard_spelling("{character}") != expected { misjudged.push(character) }
  }

  expect misjudged == []
}

test "the radical that could be 户 or 戶 stays 戶" { expect standard_spelling("\u{2f3e}") == "戶" }
