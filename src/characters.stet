// Says which characters are Chinese, and which count as the same when words are compared.

import unicode

// One character that a reader sees. `start..end` is where it's written, in bytes, along with any
// invisible characters that follow it.
pub data Glyph { start: Size, end: Size, standard: Char }

pub fn is_chinese(character: Char) -> Bool { unicode.script(character) is :han }

pub fn has_chinese(text: Str) -> Bool {
  claim result == any character in text.chars { is_chinese(character) }

  text.chars.any(character => is_chinese(character))
}

// Text that's copied from a PDF often has a look-alike in place of a character, such as the radical
// ⼈ (U+2F08) for 人. Those, and full-width letters, are compared in their standard forms.
fn standard_form(character: Char) -> Char {
  if character is '\u{4e00}'..='\u{9fff}' { return character }
  if not is_chinese(character) and character is not '\u{ff01}'..='\u{ff5e}' { return character }
  if unicode.nfkc("{character}").char_list() is [standard] { standard } else { character }
}

// An invisible character, such as a zero-width space, isn't a glyph of its own unless it comes
// first. Otherwise it could split an untaught word into two taught ones without anyone seeing why.
pub fn glyphs(text: Str) -> List<Glyph> {
  claim (result.last()?.end else 0) == text.size

  var found = List<Glyph>(), end: Size = 0
  for character in text.chars {
    invariant end + _rest.size == text.size and (found.last()?.end else 0) == end

    start = end
    end += character.utf8_size()
    if unicode.is_default_ignorable(character) and not found.is_empty() {
      found[found.size - 1].end = end
    } else {
      found.push(Glyph { start, end, standard: standard_form(character) })
    }
  }

  found
}

// Returns the spelling by which words are compared.
pub fn standard_spelling(text: Str) -> Text {
  var spelling = ""
  for character in text.chars {
    if not unicode.is_default_ignorable(character) { spelling.push_char(standard_form(character)) }
  }

  spelling
}
