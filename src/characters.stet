// Says which characters are Chinese, and which count as the same when words are compared.

import unicode

// One character that a reader sees. `start..end` is where it's written, in bytes, along with any
// ignored characters that follow it.
pub data Glyph { start: Size, end: Size, standard: Char }

pub spec fn standard_forms(glyphs: [Glyph]) -> [Char] { glyphs.map(glyph => glyph.standard) }

// The glyphs fill `size` bytes, in order. None is empty, and each starts where the one before ends.
pub spec fn fill(glyphs: [Glyph], size: Int) -> Bool {
  (glyphs.last()?.end else 0) == size and every at, glyph in glyphs {
    glyph.start < glyph.end <= size
      and glyph.start == (if at == 0 { 0 } else { glyphs[at - 1].end })
      and every earlier in 0..at { glyphs[earlier].end <= glyph.start }
  }
}

pub fn is_chinese(character: Char) -> Bool { unicode.script(character) is :han }

pub fn has_chinese(text: Str) -> Bool {
  claim result == any character in text.chars { is_chinese(character) }

  text.chars.any(character => is_chinese(character))
}

// The place before `text[at]` is between two digits, or between two Latin letters.
pub spec fn is_inside_run(text: [Char], at: Int) -> Bool {
  0 < at < text.size
    and ((text[at - 1] is '0'..='9' and text[at] is '0'..='9')
      or (text[at - 1] is 'A'..='Z' | 'a'..='z' and text[at] is 'A'..='Z' | 'a'..='z'))
}

fn is_latin_letter(character: Char) -> Bool { character is 'A'..='Z' | 'a'..='z' }

// Says whether a word may begin or end just before `text[at]`. `at` may be the text's size.
pub fn may_be_word_edge(text: [Char], at: Size) -> Bool {
  claim result == not is_inside_run(text, at)

  if at == 0 or at == text.size { return true }

  pair = [text[at - 1], text[at]]
  not (pair.all(it => it.is_digit()) or pair.all(it => is_latin_letter(it)))
}

// A character that takes up no room, such as a zero-width space, a control character or an emphasis
// dot, plays no part in a word's spelling. Tabs and line breaks do take up room.
fn is_ignored(character: Char) -> Bool {
  unicode.is_default_ignorable(character)
    or (unicode.char_width(character) == 0 and not character.is_space())
}

// The look-alikes that NFKC leaves alone: two dots for names, and some of Unicode's supplementary
// radicals. They're given by number, since nobody could tell the two columns apart.
table imitated_character(look_alike: Char) -> Char? {
  '\u{2027}' => '·'
  '\u{2ea0}' => '民'
  '\u{2ec1}' => '虎'
  '\u{2ec4}' => '西'
  '\u{2ec5}' => '见'
  '\u{2ec6}' => '角'
  '\u{2ec9}' => '贝'
  '\u{2ecb}' => '车'
  '\u{2ed1}' => '長'
  '\u{2ed3}' => '长'
  '\u{2ed4}' => '门'
  '\u{2ed8}' => '青'
  '\u{2ed9}' => '韦'
  '\u{2eda}' => '页'
  '\u{2edb}' => '风'
  '\u{2edc}' => '飞'
  '\u{2edd}' => '食'
  '\u{2ee2}' => '马'
  '\u{2ee3}' => '骨'
  '\u{2ee4}' => '鬼'
  '\u{2ee5}' => '鱼'
  '\u{2ee6}' => '鸟'
  '\u{2ee7}' => '卤'
  '\u{2ee8}' => '麦'
  '\u{2ee9}' => '黄'
  '\u{2eec}' => '齐'
  '\u{2eee}' => '齿'
  '\u{2ef0}' => '龙'
  '\u{30fb}' => '·'
  else       => none
}

// The full-width signs that aren't forms of ASCII, and two spaces. NFKC won't do for these, since
// it makes two characters of ￣.
table ordinary_sign(sign: Char) -> Char? {
  '\u{a0}' or '\u{3000}' => ' '
  '｟'                   => '⦅'
  '｠'                   => '⦆'
  '￠'                   => '¢'
  '￡'                   => '£'
  '￢'                   => '¬'
  '￣'                   => '¯'
  '￤'                   => '¦'
  '￥'                   => '¥'
  '￦'                   => '₩'
  else                   => none
}

// Text that's copied from a PDF often has a look-alike in place of a character, such as the radical
// ⼈ (U+2F08) for 人. Those, and full-width forms, are compared in their standard forms.
fn standard_form(character: Char) -> Char {
  claim if character is '\u{4e00}'..='\u{9fff}' { result == character }

  if character is '\u{4e00}'..='\u{9fff}' { return character }
  if imitated_character(character) is some(imitated) { return imitated }
  if ordinary_sign(character) is some(ordinary) { return ordinary }
  if not is_chinese(character) and character is not '\u{ff01}'..='\u{ff5e}' { return character }
  if unicode.nfkc("{character}").char_list() is [standard] { standard } else { character }
}

// What's written there is the glyph's character, and then only ignored ones.
spec fn is_read_from(text: Str, glyph: Glyph) -> Bool {
  if not (glyph.start < glyph.end <= text.size
      and text.is_boundary(glyph.start)
      and text.is_boundary(glyph.end)) {
    return false
  }

  written = text[glyph.start..glyph.end].chars.remaining()
  written.size > 0
    and glyph.standard == standard_form(written[0])
    and not_ignored(written[1..]).is_empty()
    and (glyph.start == 0 or not is_ignored(written[0]))
}

proof fn chars_of_both_parts(text: Str, at: Int) {
  require text.is_boundary(at)
  decreases at
  claim text.chars.remaining() == text[..at].chars.remaining() + text[at..].chars.remaining()

  if at > 0 {
    width = utf8_width(text[0])
    chars_of_both_parts(text[width..], at - width)
  }
}

pub proof fn chars_decide_text(text: Str, other: Str) {
  require text.chars.remaining() == other.chars.remaining()
  claim text == other
}

// An ignored character isn't a glyph of its own unless it comes first. Otherwise it could split an
// untaught word into two taught ones without anyone seeing why.
pub fn glyphs(text: Str) -> List<Glyph> {
  claim fill(result, text.size)
  claim every glyph in result { is_read_from(text, glyph) }

  var found = List<Glyph>(), end: Size = 0
  for character in text.chars {
    invariant end + _rest.size == text.size and fill(found, end)
    invariant _rest.bytes == text.bytes[end..] and text.is_boundary(end)
    invariant every glyph in found { is_read_from(text, glyph) }

    start = end
    end += character.utf8_size()
    if is_ignored(character) and not found.is_empty() {
      spec last = found[found.size - 1]
      proof chars_of_both_parts(text[last.start..end], start - last.start)
      prove text[start..end].chars.remaining() == [character]
      prove text[last.start..end].chars.remaining()
        == text[last.start..start].chars.remaining() + [character]
      prove text[last.start..end].chars.remaining()[1..]
        == text[last.start..start].chars.remaining()[1..] + [character]
      found[found.size - 1].end = end
      prove is_read_from(text, found[found.size - 1])
    } else {
      found.push(Glyph { start, end, standard: standard_form(character) })
    }
  }

  found
}

spec fn not_ignored(characters: [Char]) -> [Char] {
  characters.filter(character => not is_ignored(character))
}

pub spec fn standard_chars(text: Str) -> [Char] {
  not_ignored(text.chars.remaining()).map(it => standard_form(it))
}

// Returns the spelling by which words are compared.
pub fn standard_spelling(text: Str) -> Text {
  // Only ignored characters are dropped, none is added or moved, and common ones aren't changed.
  claim result.chars.remaining() == not_ignored(text.chars.remaining()).map(it => standard_form(it))

  var spelling = ""
  spec written = text.chars.remaining()
  spec var done = 0
  for character in text.chars {
    invariant 0 <= done <= written.size and _rest.chars.remaining() == written[done..]

    // The spelling so far is that of the characters that have been passed.
    invariant spelling.chars.remaining()
      == not_ignored(written[..done]).map(it => standard_form(it))

    spec done += 1
    if not is_ignored(character) { spelling.push_char(standard_form(character)) }
  }

  spelling
}

// Cuts `text` after `count` characters of its standard spelling. Ignored characters stay with the
// one before them.
pub fn cut_after(text: Str, count: Size) -> (Str, Str) {
  claim result.0.bytes + result.1.bytes == text.bytes
  claim standard_chars(result.0) + standard_chars(result.1) == standard_chars(text)
  claim standard_chars(result.0).size == min(count, standard_chars(text).size)
  claim count < standard_chars(text).size or result.1.is_empty()

  var at = 0, kept = 0
  for character in text.chars {
    invariant 0 <= at <= text.size and text.is_boundary(at) and _rest.bytes == text.bytes[at..]
    invariant kept == standard_chars(text[..at]).size and kept <= count

    proof chars_of_both_parts(text[..at + character.utf8_size()], at)
    prove text[at..at + character.utf8_size()].chars.remaining() == [character]
    if not is_ignored(character) {
      if kept == count { break }
      kept += 1
    }

    at += character.utf8_size()
  }

  proof chars_of_both_parts(text, at)
  (text[..at], text[at..])
}
