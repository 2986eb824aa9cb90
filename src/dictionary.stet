// Reads a dictionary, which may be a plain list, a spreadsheet's rows or CC-CEDICT.
//
// Latin letters may be part of a word, or may be pinyin or English. A word that's missed can pass
// as its characters, so three functions each settle that doubt in the way that loses no word:
// - `listed_words` lists a word both with and without the doubtful letters at its end.
// - `spells_saying` takes any small letters between commas for pinyin or English, unless Chinese
//   stands with them, since a row that's mistaken for a saying is dropped with no warning. It has
//   to allow capitals, which real sayings have.
// - `split_at_pinyin` takes only letters that no word could have, since what follows them is
//   dropped with no warning. Those may be capitals, as in DONG1 XI5.

import unicode
import ./characters
import ./word_list

fn has_lower_case(text: Str) -> Bool { text.chars.any(it => unicode.is_lower(it)) }

// Returns the words that a dictionary's field lists, where a note may follow with no space, as in
// 大学(dàxué). Capitals are part of a word, as in 卡拉OK. Other letters and digits may be, as in
// 打call, or may be pinyin, as in 大学daxue, so such a field lists the word with and without them.
fn listed_words(field: Str) -> List<Text> {
  (stem, rest) = unicode.split_suffix_where(field, it => not characters.is_chinese(it))
  is_sentence = rest.first_chars(1) is "。" | "!" | "?"
  if is_sentence or not word_list.is_word(stem) { return [] }

  (ending, _) = unicode.split_prefix_where(rest, it => unicode.is_letter(it) or it.is_digit())
  if ending.is_empty() { return [stem] }

  whole = stem + ending
  if not word_list.is_word(whole) { return [stem] }

  is_in_capitals = ending[0] is 'A'..='Z' and not has_lower_case(ending)
  if is_in_capitals { [whole] } else { [stem, whole] }
}

// A part may be only capitals or digits, as in OK,好吗, but not pinyin or English.
fn spells_saying(spelling: Str) -> Bool {
  spelling.trim_chars(",").has(',')
    and characters.has_chinese(spelling)
    and spelling.split(',').all(part => characters.has_chinese(part) or not has_lower_case(part))
}

// Traditional and simplified spellings have the same outline: only their Chinese characters differ.
fn outline(spelling: Str) -> List<Char> {
  spelling.chars.map(it => if characters.is_chinese(it) { '字' } else { it })
}

// CC-CEDICT gives a saying as two spellings, each with a comma inside it, and then pinyin in square
// brackets. On any other line, a comma separates two words.
fn is_saying(standard_line: Str) -> Bool {
  (spellings, some(rest)) = standard_line.cut('[') else return false
  (pinyin, some(_)) = rest.cut(']') else return false
  unicode.words(spellings) is [traditional, simplified]
    and spells_saying(traditional)
    and outline(simplified) == outline(traditional)
    and pinyin.chars.any(it => unicode.is_letter(it))
    and not characters.has_chinese(pinyin)
}

fn is_accented_letter(character: Char) -> Bool {
  character > 'z' and unicode.is_letter(character) and unicode.script(character) is :latin
}

// Cuts `field` where its pinyin or English begins, or else at its end. That's at an accented
// letter, or at a run that has plain letters and no Chinese.
fn split_at_pinyin(field: Str) -> (Str, Str) {
  (plain, _) = unicode.split_prefix_where(field, it => not is_accented_letter(it))
  var at = 0
  while at < plain.size {
    (run, rest) = unicode.split_prefix_where(plain[at..], it => word_list.may_be_in_word(it))
    if run.bytes.any(it => it.is_letter()) and not characters.has_chinese(run) { break }

    (signs, _) = unicode.split_prefix_where(rest, it => not word_list.may_be_in_word(it))
    at += run.size + signs.size
  }

  (field[..at], field[at..])
}

// Where a field stands in the part of a line that's before any pinyin or English.
type Place =
  | among_words            // it's listed, if it's a word
  | in_brackets(Brackets)  // it's in an earlier field's round brackets, as 爹 is in 爸爸(爸、爹)
  | past_words             // nothing more on the line is listed

type Brackets { open_count: Size = 0, have_chinese: Bool = false }

// Returns where the next field stands, after one that isn't just a word. Such an entry ends the
// line's words, unless it has Chinese in round brackets.
fn Place.after(self, field: Str) -> Place {
  var brackets = match self {
    :among_words => Brackets {}
    :in_brackets(open) => open
    :past_words => return :past_words
  }

  for character in field.chars {
    if character == '(' { brackets.open_count += 1 }
    if brackets.open_count == 0 { continue }
    if character == ')' { brackets.open_count -= 1 }
    if characters.is_chinese(character) { brackets.have_chinese = true }
  }

  if brackets.open_count > 0 { return :in_brackets(brackets) }
  if brackets.have_chinese { :among_words } else { :past_words }
}

// A bar separates a dictionary's fields, but not a plan's.
fn is_separator(character: Char) -> Bool { word_list.is_separator(character) or character == '|' }

// A skipped line is one that isn't blank, a comment or a saying, but doesn't begin with a word. A
// partly read one does begin with a word, but leaves Chinese unlisted before any pinyin or English.
pub data Dictionary {
  words: Set<Text>,
  skipped_line_numbers: List<Int>,
  partly_read_line_numbers: List<Int> = [],
}

fn Dictionary.add_line(edit self, standard_line: Str, line_number: Int) {
  var place = Place.among_words, loses_chinese = false
  for at, field in word_list.split_fields(standard_line, is_separator) {
    words = if place is :among_words { listed_words(field) } else { [] }
    if at == 0 and words.is_empty() {
      @skipped_line_numbers.push(line_number)
      return
    }

    @words.extend(words)
    if place is :among_words and word_list.is_word(field) { continue }

    (before_pinyin, pinyin) = split_at_pinyin(field)
    if words.is_empty() and characters.has_chinese(before_pinyin) { loses_chinese = true }
    if not pinyin.is_empty() { break }

    place = place.after(field)
  }

  if loses_chinese { @partly_read_line_numbers.push(line_number) }
}

// Takes the words that each line begins with, and records the lines that are skipped or only partly
// read. Comments and sayings are ignored, and so is a line from its pinyin or English on.
pub fn parse(text: Str) -> Dictionary {
  var dictionary = Dictionary { words: Set(), skipped_line_numbers: [] }
  for index, line in word_list.lines(text) {
    if unicode.trim(line).starts_with("#") { continue }

    standard_line = characters.standard_spelling(line)
    if not is_saying(standard_line) { dictionary.add_line(standard_line, index + 1) }
  }

  dictionary
}
