// Reads plan.txt, which lists the course's weeks in order. A week's number is its position, so
// moving its lines is all that it takes to rearrange the course.

import unicode
import ./characters
import ./word_list

// `known` has the words that students have before the first week.
pub data Plan {
  known: List<Text> = [],
  weeks: List<Week> = [],
  phrases: List<Phrase> = [],
  instructions: List<Text> = [],
}

pub data Week { title: Text, words: List<Text> = [], text_names: List<Text> = [] }

// Returns every word that the plan lists, in `known:` or any week.
pub fn Plan.words(self) -> Set<Text> {
  claim every word: Text {
    result.has(word) == (@known.has(word) or any week in @weeks { week.words.has(word) })
  }

  var words = Set.of(@known)
  for week in @weeks { words.extend(week.words) }
  words
}

// A ruling that a dictionary's entry, such as 看书, is read from its parts.
pub data Phrase { line_number: Int, parts: List<Text> }
  where parts.size >= 2, parts.all(part => not part.is_empty())

pub spec fn joined_chars(parts: [Text]) -> [Char] { parts.flat_map(part => part.chars.remaining()) }

pub fn Phrase.whole(self) -> Text {
  claim result.chars.remaining() == joined_chars(@parts)

  var spelling = List<Char>()
  for at, part in @parts {
    invariant spelling == joined_chars(@parts[..at])

    spelling.append(part.char_list())
  }

  Text.from_chars(spelling)
}

pub type Problem =
  | unknown_label
  | outside_week
  | no_file_name
  | no_weeks
  | not_a_word(Text)
  | bad_phrase(Text, PhraseFault)
  | instruction_without_chinese(Text)

pub type PhraseFault =
  | not_words
  | cuts_run
  | listed_as_word(Text)
  | differs_from(List<Text>)
  | unlisted_part(Text)

pub data Mistake { line_number: Int?, problem: Problem }

pub fn Problem.message(self) -> Text {
  match self {
    :unknown_label => "expected week:, words:, text:, known:, phrase: or instruction:"
    :outside_week => "words: and text: have to come after a week: line"
    :no_file_name => "expected a file's name after text:"
    :no_weeks => "there's no week: line"
    :not_a_word(field) => "\"{field}\" isn't a Chinese word. Put any pinyin or notes after a #"
    :bad_phrase(phrase, fault) => "the phrase \"{phrase}\" {fault.message()}"
    :instruction_without_chinese(text) => "the instruction \"{text}\" has no Chinese character"
  }
}

fn PhraseFault.message(self) -> Text {
  match self {
    :not_words => "isn't two or more Chinese words joined by +"
    :cuts_run => "has a + between two digits or two letters"
    :listed_as_word(whole) => "spells {whole}, which the plan also lists as a word"
    :differs_from(earlier) => "has different parts from the earlier {earlier.join("+")}"
    :unlisted_part(part) =>
      "has the part {part}, which is in neither the dictionary nor the plan's words"
  }
}

// A tone mark that's typed apart from its letter would be ignored, and let pinyin through.
fn fields_before_note(text: Str) -> List<Text> { word_list.fields(unicode.nfc(text.cut('#').0)) }

// Anything but words is refused, since the 书 in "本 measure word for 书" mustn't count as taught.
fn parse_words(text: Str) -> List<Text> {
  words = fields_before_note(text)
  if words.first_where(word => not word_list.is_word(word)) is some(field) {
    fail Problem.not_a_word(field)
  }

  words
}

// `field` is in its standard spelling, where ＋ has become +.
fn parse_phrase(field: Str, line_number: Int) -> Phrase {
  parts = field.split('+').map(part => "{part}")
  if parts.size < 2 or not parts.all(part => word_list.is_word(part)) {
    fail Problem.bad_phrase(field, :not_words)
  }

  for at in 1..parts.size {
    (before, after) = (parts[at - 1].char_list(), parts[at].char_list())
    if not characters.may_be_word_edge(before + after, before.size) {
      fail Problem.bad_phrase(field, :cuts_run)
    }
  }

  Phrase { line_number, parts }
}

// Returns its standard spelling. It's trimmed last, since an invisible character may hide a space.
fn parse_instruction(text: Str) -> Text {
  spelling = characters.standard_spelling(text.cut('#').0)
  instruction = unicode.trim(spelling)
  if not characters.has_chinese(instruction) {
    fail Problem.instruction_without_chinese(instruction)
  }

  instruction
}

// A Chinese keyboard types a full-width colon.
fn split_label(line: Str) -> (Text, Str)? {
  (label, rest) = unicode.split_prefix_where(line, character => character is not ':' | '：')
  value = try (rest.strip_prefix(":") else rest.strip_prefix("："))
  (unicode.trim(label).lower_ascii(), unicode.trim(value))
}

fn Plan.add_line(edit self, line: Str, line_number: Int) {
  if line.is_empty() or line.starts_with("#") { return }

  (label, value) = split_label(line) else fail Problem.unknown_label
  match label {
    "known" => @known.append(parse_words(value))
    "phrase" => @phrases.append(fields_before_note(value).map(it => parse_phrase(it, line_number)))
    "instruction" => @instructions.push(parse_instruction(value))
    "week" => @weeks.push(Week { title: value })
    "words" => {
      edit week = @weeks.last() else fail Problem.outside_week
      week.words.append(parse_words(value))
    }
    "text" => {
      edit week = @weeks.last() else fail Problem.outside_week
      if value.is_empty() { fail Problem.no_file_name }
      week.text_names.push_unique(value)
    }
    else => fail Problem.unknown_label
  }
}

pub fn parse(text: Str) -> Plan {
  var plan = Plan {}
  for index, line in word_list.lines(text) {
    line_number = index + 1
    plan.add_line(unicode.trim(line), line_number) catch problem {
      fail Mistake { line_number, problem }
    }
  }

  if plan.weeks.is_empty() { fail Mistake { line_number: none, problem: :no_weeks } }
  plan
}
