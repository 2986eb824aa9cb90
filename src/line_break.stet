// Finds the untaught words that may be broken across two lines of a text.

import ./characters
import ./lexicon { Lexicon }
import ./phrases { Phrases }
import ./syllabus { Syllabus, WeekNumber }

// `line_number` is that of the line where the word starts.
pub data BrokenWord { line_number: Size, word: Text }

// Two lines that are joined, in their standard spelling. The second starts at `joined[at]`.
type Break { joined: List<Char>, at: Size }

// Spaces at the end of `line` are dropped. Those at the start of `next_line` stay, and keep words
// apart as any space does.
fn Break.new(line: [Char], next_line: [Char]) -> Break {
  claim result.at <= line.size and result.joined == line[..result.at] + next_line
  claim every dropped in result.at..line.size { line[dropped].is_space() }
  claim result.at == 0 or not line[result.at - 1].is_space()

  at = line.find_last_where(character => not character.is_space()).map(last => last + 1) else 0
  Break { joined: line[..at] + next_line, at }
}

// `start..end` has a listed word that crosses the break, isn't a phrase, and isn't known in `week`.
spec fn Break.hides(
  self,
  lexicon: Lexicon,
  phrases: Phrases,
  syllabus: Syllabus,
  week: WeekNumber,
  start: Int,
  end: Int,
) -> Bool {
  start < @at < end
    and lexicon.has_word_at(@joined, start, end)
    and not phrases.has(Text.from_chars(@joined[start..end]))
    and not syllabus.knows(Text.from_chars(@joined[start..end]), week)
}

// `start..end` is longer than `from..to`, or is as long and starts no later.
spec fn ranks_as_high(start: Int, end: Int, from: Int, to: Int) -> Bool {
  end - start > to - from or (end - start == to - from and start <= from)
}

fn Break.hidden_word(
  self,
  lexicon: Lexicon,
  phrases: Phrases,
  syllabus: Syllabus,
  week: WeekNumber,
) -> Text? {
  claim every start: Int, end: Int {
    if @hides(lexicon, phrases, syllabus, week, start, end) { result is not none }
  }

  // It's the longest of the words that the break hides, and of those, the first.
  claim if result is some(word) {
    any start: Int, end: Int {
      @hides(lexicon, phrases, syllabus, week, start, end)
        and word == Text.from_chars(@joined[start..end])
        and every from: Int, to: Int {
          if @hides(lexicon, phrases, syllabus, week, from, to) {
            ranks_as_high(start, end, from, to)
          }
        }
    }
  }

  var best_start: Size = 0, best_end: Size = 0
  for start in 0..@at {
    // No word that's been passed beats the best so far, which is empty until one is found.
    invariant every from: Int, to: Int {
      if from < start and @hides(lexicon, phrases, syllabus, week, from, to) {
        ranks_as_high(best_start, best_end, from, to)
      }
    }

    ends = lexicon.word_ends(@joined, start)
    for index, end in ends {
      invariant (best_start == 0 and best_end == 0)
        or (best_start <= start and @hides(lexicon, phrases, syllabus, week, best_start, best_end))
      invariant every from: Int, to: Int {
        if (from < start or (from == start and any done in ends[..index] { done == to }))
            and @hides(lexicon, phrases, syllabus, week, from, to) {
          ranks_as_high(best_start, best_end, from, to)
        }
      }

      if end <= @at or end - start <= best_end - best_start { continue }
      word = Text.from_chars(@joined[start..end])
      if phrases.has(word) or syllabus.knows(word, week) { continue }
      best_start = start
      best_end = end
    }
  }

  if best_end == 0 { none } else { Text.from_chars(@joined[best_start..best_end]) }
}

fn standard_lines(text: Str) -> List<List<Char>> {
  text.lines().map(line => characters.standard_spelling(line).char_list())
}

pub fn broken_words(
  lexicon: Lexicon,
  phrases: Phrases,
  syllabus: Syllabus,
  week: WeekNumber,
  text: Str,
) -> List<BrokenWord> {
  spec lines = standard_lines(text)

  // No break hides an untaught word without being reported.
  claim every number in 1..lines.size {
    every start: Int, end: Int {
      if Break(lines[number - 1], lines[number])
          .hides(lexicon, phrases, syllabus, week, start, end) {
        any broken in result { broken.line_number == number }
      }
    }
  }

  // Each one that's reported is its break's word, and they're in order, with no break twice.
  claim every broken in result {
    number = broken.line_number
    1 <= number < lines.size
      and Break(lines[number - 1], lines[number]).hidden_word(lexicon, phrases, syllabus, week)
        == broken.word
  }

  claim every at in 1..result.size { result[at - 1].line_number < result[at].line_number }

  spellings = standard_lines(text)
  var found = List<BrokenWord>()
  for line_number in 1..spellings.size {
    line_break = Break(spellings[line_number - 1], spellings[line_number])
    word = line_break.hidden_word(lexicon, phrases, syllabus, week) else continue
    found.push(BrokenWord { line_number, word })
  }

  found
}
