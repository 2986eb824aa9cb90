// Finds and writes what --phrases prints. Its candidates are the never-taught words that can be cut
// into the plan's words.

import ./course { Course }
import ./lexicon { Lexicon }
import ./marking
import ./report { Report }

// `line_count` is how many of the report's text lines have a note on the word.
data Mentions { line_count: Int = 0, first_place: Text }
data Suggestion { parts: List<Text>, mentions: Mentions }

// The words are in the order of their first notes.
fn never_taught_words(course: Course) -> Map<Text, Mentions> {
  var found = Map<Text, Mentions>()
  for text in course.texts {
    course.check_lines(text, (line_number, checked) => {
      for word in marking.never_taught_in(checked.spans, course.syllabus) {
        edit mentions =
          found.get_or_insert_by(word, () => { Mentions { first_place: text.place(line_number) } })

        mentions.line_count += 1
      }
    })
  }

  found
}

// Cuts all of `word` into the fewest of the lexicon's words, with the longest first on a tie.
fn fewest_parts(lexicon: Lexicon, word: [Char]) -> List<Text>? {
  // For each character, how few parts the rest of the word takes, and where the first of them ends.
  var count_from = List<Int?>.filled(word.size + 1, none)
  var ends = List<Size?>.filled(word.size, none)
  count_from[word.size] = 0
  for start in reverse 0..word.size {
    for end in lexicon.word_ends(word, start) {
      count = 1 + (count_from[end] else continue)
      if count_from[start] is some(fewest) and fewest < count { continue }
      count_from[start] = count
      ends[start] = end
    }
  }

  var parts = List<Text>(), start: Size = 0
  while start < word.size {
    end = try ends[start]
    parts.push(Text.from_chars(word[start..end]))
    start = end
  }

  parts
}

// Those with the most lines come first, and ties stay in the order of their first notes.
fn suggestions(course: Course) -> List<Suggestion> {
  planned = Lexicon(course.syllabus.words.keys())
  var found = List<Suggestion>()
  for word, mentions in never_taught_words(course) {
    parts = fewest_parts(planned, word.char_list()) else continue
    found.push(Suggestion { parts, mentions })
  }

  found.sort_by(suggestion => -suggestion.mentions.line_count)
  found
}

// It's a comment in the plan, since only the teacher can say that the word isn't a real one.
fn suggested_line(suggested: Suggestion) -> Text {
  Mentions { line_count, first_place } = suggested.mentions

  // This count must have no commas, and `with_noun` would write 1,000.
  lines = if line_count == 1 { "1 line" } else { "{line_count} lines" }
  report.printable_line("# phrase: {suggested.parts.join("+")}  # {lines}, first at {first_place}")
}

pub fn suggest_phrases(course: Course) -> Report {
  lines = suggestions(course).map(suggested => suggested_line(suggested))
  Report { text: lines.join(""), has_findings: not lines.is_empty() }
}
