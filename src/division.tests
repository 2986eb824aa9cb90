import random
import unicode
import ./helpers
import ./model
import ./passage { TieBreak }

// Returns two best divisions of `text`, which differ in each passage that has more than one.
fn divided(words: Str, text: Str) -> (Text, Text) {
  found = passages(Lexicon(words.words().map(word => "{word}")), Phrases.empty(), text)
  (divided_by(found, :longest_first), divided_by(found, :shortest_first))
}

fn divided_by(found: [Passage], tie_break: TieBreak) -> Text {
  found
    .flat_map(passage => passage.lowest_scoring(tie_break, _ => 0))
    .map(piece => piece.written)
    .join("|")
}

test "a word isn't divided into its characters" {
  expect divided("东 西 东西 买", "买东西。") == ("买|东西|。", "买|东西|。")
}

test "the longest first word doesn't always win" {
  expect divided("有 有意 意见书 见 书", "有意见书") == ("有|意见书", "有|意见书")
}

test "equally good divisions are both kept" {
  expect divided("研究 研究生 生命 命 我", "我研究生命") == ("我|研究生|命", "我|研究|生命")
}

test "a division that leaves an unlisted character loses a tie" {
  expect divided("研究 研究生 生命", "研究生命") == ("研究|生命", "研究|生命")
}

test "a word may have Latin letters, look-alikes and invisible characters" {
  expect divided("T恤 恤", "T恤").0 == "T恤"
  expect divided("大 人 大人", "大\u{200b}\u{2f08}").0 == "大\u{200b}\u{2f08}"
}

test "long words compete as short ones do" {
  expect divided("马 马马 虎虎 马马虎虎", "马马马虎虎") == ("马|马马虎虎", "马|马马虎虎")
  expect divided("一心一意 意 一心一 意见 见", "一心一意见") == ("一心一意|见", "一心一|意见")
  expect divided("中华 人民 共和国 中华人民共和国", "中华人民共和国").1 == "中华人民共和国"
}

test "a space keeps two words apart" { expect divided("东 西 东西", "东 西").0 == "东| |西" }

// A reader sees a word unless something stands between its characters. Unicode has assigned nothing
// between these two ranges.
test "only a space, or a character that takes up room, keeps two words apart" {
  lexicon = Lexicon(["东", "西", "东西"])
  var misjudged = List<Char>()
  for (first, last) in [(0, 0x3_ffff), (0xe_0000, 0xe_0fff)] {
    for code in first..=last {
      between = Char.of(u32(code)) else continue
      is_hangul_ending = between is '\u{1160}'..='\u{11ff}' | '\u{d7b0}'..='\u{d7ff}'
      takes_no_room = unicode.is_default_ignorable(between)
        or unicode.category(between) is :control | :format | :nonspacing_mark | :enclosing_mark
        or is_hangul_ending
      is_whole = passages(lexicon, Phrases.empty(), "东{between}西").size == 1
      if is_whole != (takes_no_room and not between.is_space()) { misjudged.push(between) }
    }
  }

  expect misjudged == []
}

test "a word may begin or end between any two characters but two digits or two letters" {
  digits = "0123456789"
  letters = "ABCDEFGHIJKLMNOPQRSTUVWXYZabcdefghijklmnopqrstuvwxyz"
  var misjudged = List<Text>()
  for edge in (digits + letters).char_list() {
    lexicon = Lexicon(["{edge}月", "月{edge}"])
    for code in 0x21..=0x7e {
      other = Char(u8(code))
      full_width = Char.of(u32(code + 0xfee0)) else never
      is_run = [digits, letters].any(kind => kind.contains("{edge}") and kind.contains("{other}"))
      for beside in ["{other}", "{full_width}", "{other}\u{200b}"] {
        for text in ["{beside}{edge}月", "月{edge}{beside}"] {
          if passages(lexicon, Phrases.empty(), text).size != if is_run { 3 } else { 2 } {
            misjudged.push(text)
          }
        }
      }
    }
  }

  expect misjudged == []
}

test "any text rejoins" (before: Text, letters: model.Letters, after: Text, tie_break: TieBreak) {
  text = before + model.spell(letters) + after
  pieces = passages(Lexicon(["东西", "西南", "T南"]), Phrases.empty(), text)
    .flat_map(passage => passage.lowest_scoring(tie_break, _ => 0))
  expect pieces.map(piece => piece.written).join("") == text
}

fn expect_model_agrees(listed: [Text], text: Str) {
  helpers.expect_best_divisions(passages(Lexicon(listed), Phrases.empty(), text), listed, text)
}

test "the passages hold exactly the model's best divisions" (
  words: List<model.Word>,
  letters: model.Letters,
) {
  expect_model_agrees(words.map(word => model.spell(word.letters)), model.spell(letters))
}

test "the passages hold exactly the model's best divisions, even with long words" (seed: u64) {
  var rng = random.new(seed)
  for _ in 0..5 {
    sample = model.draw_sample(edit rng)
    expect_model_agrees(sample.words, sample.text)
  }
}
