// What the plan and the dictionary share: how they split into lines and fields, and which fields
// are words.

import unicode
import ./characters

// Some editors end a line with one of Unicode's rarer breaks. If that were missed, the next line
// would be taken for part of a comment or a definition.
pub fn lines(text: Str) -> List<Str> {
  text.lines().flat_map(line => unicode.split_where(line, character => is_line_break(character)))
}

fn is_line_break(character: Char) -> Bool {
  character is '\n'..='\r' | '\u{85}' | '\u{2028}' | '\u{2029}'
}

pub fn is_separator(character: Char) -> Bool {
  character.is_space() or character is ',' | ';' | '、' | '/' | '.' | '…'
}

// Splits a line at spaces and list punctuation, and puts each field in its standard spelling. A
// pattern such as 因为…所以… gives one field for each of its words.
pub fn fields(line: Str) -> List<Text> {
  standard_line = characters.standard_spelling(line)
  split_fields(standard_line, is_separator).map(field => "{field}")
}

pub fn split_fields(standard_line: Str, separates: fn(Char) -> Bool) -> List<Str> {
  unicode.split_where(standard_line, separates).filter(field => not field.is_empty())
}

// Besides Chinese characters, a word may have the others in T恤, 3D打印 or 卡尔·马克思.
pub fn may_be_in_word(character: Char) -> Bool {
  characters.is_chinese(character) or character is 'A'..='Z' | 'a'..='z' | '0'..='9' | '·'
}

pub fn is_word(field: Str) -> Bool {
  characters.has_chinese(field) and field.chars.all(character => may_be_in_word(character))
}
