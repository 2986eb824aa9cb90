// Reads a dictionary, which may be a plain list, a spreadsheet's rows or CC-CEDICT.

import unicode
import ./characters
import ./word_list

fn has_lower_case(text: Str) -> Bool { text.chars.any(it => unicode.is_lower(it)) }

// Returns the words that a dictionary's field lists, where a note may follow with no space, as in
// 大学(dàxué). Capitals are part of a word, as in 卡拉OK. Other letters and digits may be, as in
// 打call, or may be pinyin, as in 大学daxue, so such a field lists the word with and without them.
fn listed_words(field: Str) -> List<Text> {
  (stem, rest) = unicode.split_suffix_where(field, it => not characters.is_chinese(it))
  is_sentence = rest.first_chars(1) is "。" | "!" | "?"
  if is_sentence or not word_list.is_word(stem) { return [] }

  (ending, _) = unicode.split_prefix_where(rest, it => unicode.is_letter(it) or it.is_digit())
  if ending.is_empty() { return [stem] }

  whole = stem + ending
  if not word_list.is_word(whole) { return [stem] }

  is_in_capitals = ending[0] is 'A'..='Z' and not has_lower_case(ending)
  if is_in_capitals { [whole] } else { [stem, whole] }
}

// A part may be only capitals or digits, as in OK,好吗, but not pinyin or English.
fn spells_saying(spelling: Str) -> Bool {
  spelling.trim_chars(",").has(',')
    and characters.has_chinese(spelling)
    and spelling.split(',').all(part => characters.has_chinese(part) or not has_lower_case(part))
}

// Traditional and simplified spellings have the same outline: only their Chinese characters differ.
fn outline(spelling: Str) -> List<Char> {
  spelling.chars.map(it => if characters.is_chinese(it) { '字' } else { it })
}

// CC-CEDICT gives a saying as two spellings, each with a comma inside it, and then pinyin in square
// brackets. On any other line, a comma separates two words.
fn is_saying(standard_line: Str) -> Bool {
  (spellings, some(rest)) = standard_line.cut('[') else return false
  (pinyin, some(_)) = rest.cut(']') else return false
  unicode.words(spellings) is [traditional, simplified]
    and spells_saying(traditional)
    and outline(simplified) == outline(traditional)
    and pinyin.chars.any(it => unicode.is_letter(it))
    and not characters.has_chinese(pinyin)
}

fn is_accented_letter(character: Char) -> Bool {
  character > 'z' and unicode.is_letter(character) and unicode.script(character) is :latin
}

// Says whether `field` has Chinese before any pinyin or English, and whether it has either of
// those. Plain letters that touch Chinese aren't taken for them, since they may be part of a word.
fn find_chinese_and_pinyin(field: Str) -> (Bool, Bool) {
  (plain, accented) = unicode.split_prefix_where(field, it => not is_accented_letter(it))
  var has_chinese = false
  for run in unicode.split_where(plain, it => not word_list.may_be_in_word(it)) {
    if characters.has_chinese(run) {
      has_chinese = true
    } else if run.bytes.any(it => it.is_letter()) {
      return (has_chinese, true)
    }
  }

  (has_chinese, not accented.is_empty())
}

// An entry's round brackets, which may stay open over several fields, as in 爸爸(爸、爹).
type Brackets { open_count: Size = 0, have_chinese: Bool = false }

fn Brackets.read(edit self, field: Str) {
  if @open_count == 0 { @have_chinese = false }
  for character in field.chars {
    if character == '(' { @open_count += 1 }
    if @open_count == 0 { continue }
    if character == ')' { @open_count -= 1 }
    if characters.is_chinese(character) { @have_chinese = true }
  }
}

// A skipped line is one that isn't blank, a comment or a saying, but doesn't begin with a word. A
// partly read one does begin with a word, but leaves Chinese unlisted before any pinyin or English.
pub data Dictionary {
  words: Set<Text>,
  skipped_line_numbers: List<Int>,
  partly_read_line_numbers: List<Int> = [],
}

// The line's words end at the first entry that's neither just a word nor has Chinese in round
// brackets. From there to any pinyin or English, it's only searched for Chinese that would be lost.
fn Dictionary.add_line(edit self, standard_line: Str, line_number: Int) {
  var is_listing = true, brackets = Brackets {}, loses_chinese = false
  for at, field in word_list.split_fields(standard_line.replace("|", ",")) {
    words = if is_listing and brackets.open_count == 0 { listed_words(field) } else { [] }
    if at == 0 and words.is_empty() {
      @skipped_line_numbers.push(line_number)
      return
    }

    @words.extend(words)
    if not words.is_empty() and word_list.is_word(field) { continue }

    (has_chinese, has_pinyin) = find_chinese_and_pinyin(field)
    if has_chinese and words.is_empty() { loses_chinese = true }
    if has_pinyin { break }

    brackets.read(field)
    if brackets.open_count == 0 and not brackets.have_chinese { is_listing = false }
  }

  if loses_chinese { @partly_read_line_numbers.push(line_number) }
}

// Takes the words that each line begins with, and ignores the rest, such as pinyin, a frequency or
// a definition. That reads CC-CEDICT's two spellings as well as plain lists.
pub fn parse(text: Str) -> Dictionary {
  var dictionary = Dictionary { words: Set(), skipped_line_numbers: [] }
  for index, line in word_list.lines(text) {
    if unicode.trim(line).starts_with("#") { continue }

    standard_line = characters.standard_spelling(line)
    if not is_saying(standard_line) { dictionary.add_line(standard_line, index + 1) }
  }

  dictionary
}
