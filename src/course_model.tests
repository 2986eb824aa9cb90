// A slow, obvious version of the whole command, from a course's plan and texts to its report and
// exit code. It calls none of the program's code.

import random
import unicode
import ./model { Neighbors }

// Each of `texts` is a file's lines.
pub data Week { words: List<Text> = [], texts: List<List<Text>> = [] }

pub data Course {
  dictionary: List<Text>,
  known: List<Text> = [],
  weeks: List<Week>,
  phrases: List<List<Text>> = [],
  instructions: List<Text> = [],
  max_gap: Int,
  shows_all_lines: Bool,
}

// Draws a line from whole `snippets`, stretches of the sample's text, and punctuation.
fn draw_line(edit rng: random.Rng, sample: model.Sample, snippets: [Text]) -> Text {
  var line = ""
  for _ in 0..rng.below(4) {
    if rng.below(4) == 0 {
      start = sample.text.first_chars(rng.below(sample.text.char_count())).size
      line.add(sample.text[start..].first_chars(5))
    } else {
      line.add(snippets[rng.below(snippets.size)])
    }

    line.add(["", "，", "，", " ", "?", "[", "]", "|"][rng.below(8)])
  }

  line
}

// Draws a text's lines, and breaks half of them in two, often in the middle of a word.
fn draw_text(edit rng: random.Rng, sample: model.Sample, snippets: [Text]) -> List<Text> {
  breaks = ["\n", "\n", "\n", " \n", "\t\u{3000}\n", "\n\n", "\n \n", "\n ", "\n\u{a0}"]
  var text = ""
  for _ in 0..1 + rng.below(3) {
    var line = draw_line(edit rng, sample, snippets)
    at = line.first_chars(rng.below(line.char_count() + 1)).size
    if rng.below(2) == 0 { line.insert(at, breaks[rng.below(breaks.size)]) }
    text.add("{line}\n")
  }

  text.lines().map(line => "{line}")
}

// In some courses nearly every word is known beforehand, so they have few findings or none.
pub fn draw(edit rng: random.Rng) -> Course {
  sample = model.draw_sample(edit rng)
  var words: List<Text> = sample.words + ["东", "西", "南"]
  var snippets = copy words, dictionary: List<Text> = ["北京"]

  // Drawn words seldom tie, so half of the courses get two that do.
  if rng.below(2) == 0 {
    words.push("东西")
    dictionary.push("西南")
    snippets.append(["东西", "东西南", "东西南"])
  }

  var course = Course {
    dictionary,
    weeks: List.filled(1 + rng.below(8), Week {}),
    max_gap: rng.below(5),
    shows_all_lines: rng.below(3) == 0,
  }

  // A word may be in several lists, or in none.
  known_in_ten = rng.below(11)
  for word in words {
    if rng.below(2) == 0 { course.dictionary.push(word) }
    if rng.below(10) < known_in_ten { course.known.push(word) }
    for _ in 0..rng.below(3) { course.weeks[rng.below(course.weeks.size)].words.push(word) }
  }

  for edit week in course.weeks {
    for _ in 0..rng.below(3) { week.texts.push(draw_text(edit rng, sample, snippets)) }
  }

  course
}

// Rules that most of the words that the plan doesn't list are phrases, and teaches many of their
// parts. A part may become a phrase in its turn, and the dictionary lacks a few of the phrases.
pub fn Course.draw_phrases(edit self, edit rng: random.Rng) {
  @leave_out_words(edit rng)
  var waiting = Set.of(@dictionary + ["西东", "东西南"]).keys().filter(it => it != "北京")
  while waiting.pop() is some(word) {
    if @first_week(word) is not none or model.is_phrase(@phrases, word) { continue }
    if rng.below(4) == 0 { continue }

    parts = rng.choice(model.all_cuts("", word).filter(it => it.size > 1)) else continue
    @phrases.push(parts)
    for part in parts {
      if part.char_count() > 1 { @dictionary.push_unique(part) }
      if rng.below(2) == 0 and not model.is_phrase(@phrases, part) {
        @weeks[rng.below(@weeks.size)].words.push(part)
      }

      waiting.push(part)
    }
  }
}

// Moves half of the plan's longer words to the dictionary.
pub fn Course.leave_out_words(edit self, edit rng: random.Rng) {
  for word in Set.of(@taught_by(@weeks.size)) {
    if word.char_count() == 1 or rng.below(2) == 0 { continue }

    @dictionary.push_unique(word)
    @known.retain(it => it != word)
    for edit week in @weeks { week.words.retain(it => it != word) }
  }
}

// Adds some dictionary words that are made of the plan's words, and writes each on a line or two.
pub fn Course.draw_compounds(edit self, edit rng: random.Rng) {
  planned = @taught_by(@weeks.size).filter(word => word.char_count() <= 2)
  if planned.is_empty() { return }

  for _ in 0..rng.below(4) {
    word = List.filled_by(2 + rng.below(2), _ => copy planned[rng.below(planned.size)]).join("")
    @dictionary.push_unique(word)
    for _ in 0..1 + rng.below(2) {
      @weeks[rng.below(@weeks.size)].texts.push([word + ["", "东", "西南"][rng.below(3)]])
    }
  }
}

// Cuts instructions from the texts' lines, with no regard to words, numbers or each other.
pub fn Course.draw_instructions(edit self, edit rng: random.Rng) {
  lines = @weeks.flat_map(week => week.texts.flat_map(text => text)) + ["南南南南"]
  for _ in 0..1 + rng.below(8) {
    line = lines[rng.below(lines.size)].char_list()
    drawn = Text.from_chars(line[rng.below(line.size + 1)..].first_items(1 + rng.below(5)))
    if model.has_chinese(drawn) { @instructions.push(unicode.trim(drawn)) }
  }
}

fn file_name(week: Int, index: Int) -> Text { "text-{week}-{index}.txt" }

pub fn Course.places_with_instructions(self) -> List<Text> {
  var places = List<Text>()
  for week, lesson in @weeks {
    for index, lines in lesson.texts {
      for at, line in lines {
        if not @instructions.any(instruction => line.contains(instruction)) { continue }
        places.push("{file_name(week + 1, index)}:{at + 1}")
      }
    }
  }

  places
}

// All that Unicode says must end a line.
const line_breaks: List<Text> = [
  "\n",
  "\r\n",
  "\r",
  "\u{b}",
  "\u{c}",
  "\u{85}",
  "\u{2028}",
  "\u{2029}",
]

fn with_drawn_breaks(edit rng: random.Rng, lines: [Text]) -> Text {
  var text = ""
  for line in lines { text.add(line + line_breaks[rng.below(line_breaks.size)]) }
  text
}

// Returns a dictionary's line for `word`, which may follow other spellings or other words.
fn draw_entry(edit rng: random.Rng, word: Str) -> Text {
  notes = ["", "dong1xi1", "dōngxi", "Dongxi", "12", "(dōng)", "[dong1 xi1] /east/", "：east", "-n"]
  note = notes[rng.below(notes.size)]

  // Nobody could tell where a word's own letters or digits end, if more followed at once.
  needs_space =
    word.bytes.last() is some('T' | '3') and note.bytes.first() is some('0'..='9' | 'D' | 'd')
  gap = if needs_space { " " } else { ["", "", " ", "\t", ",", "|"][rng.below(6)] }
  "{["", "", "東 ", "東，", "東，北 ", "東|", "東 ｜ "][rng.below(7)]}{word}{gap}{note}"
}

// Returns CC-CEDICT's line for a saying, whose parts are short enough for a text to have them.
fn draw_saying(edit rng: random.Rng) -> Text {
  parts = List.filled_by(
    2 + rng.below(2),
    _ => ["东", "西", "南"][rng.below(3)] + ["东", "西", "南", "T"][rng.below(4)],
  )
  saying = parts.join(["，", ","][rng.below(2)])
  gap = [" ", ""][rng.below(2)]
  "{saying.replace("东", "東")} {saying}{gap}[dong1 , xi1]{["", " /east, west/"][rng.below(2)]}"
}

// Returns the name and the contents of each file in the course's folder. How the plan and the
// dictionary are laid out is drawn, and mustn't change the outcome.
pub fn Course.files(self, edit rng: random.Rng) -> List<(Text, Text)> {
  var files = List<(Text, Text)>(), plan: List<Text> = ["known: {@known.join(" ")}"]
  for at, week in @weeks {
    plan.append([
      "week:",
      "words: {week.words.join(" ")}{if rng.below(2) == 0 { " # 北" } else { "" }}",
    ])
    for index, lines in week.texts {
      plan.push("text: {file_name(at + 1, index)}")
      files.push((file_name(at + 1, index), lines.join("\n") + "\n"))
    }
  }

  for parts in @phrases {
    for _ in 0..1 + rng.below(2) {
      plan.insert(rng.below(plan.size + 1), "phrase: {parts.join(["+", "＋"][rng.below(2)])}")
    }
  }

  for instruction in @instructions {
    note = ["", " ", "#东", "  # 西"][rng.below(4)]
    plan.insert(rng.below(plan.size + 1), "instruction: {instruction}{note}")
  }

  var entries = @dictionary.map(word => draw_entry(edit rng, word))
  for _ in 0..rng.below(3) {
    entries.insert(rng.below(entries.size + 1), draw_saying(edit rng))
  }

  files.push(("plan.txt", with_drawn_breaks(edit rng, plan)))
  files.push(("dictionary.txt", with_drawn_breaks(edit rng, entries)))
  files
}

fn Course.taught_by(self, week: Int) -> List<Text> {
  @known + @weeks[..week].flat_map(lesson => lesson.words)
}

fn Course.first_week(self, word: Str) -> Int? {
  List.filled_by(@weeks.size + 1, week => week).find_where(week => @taught_by(week).has(word))
}

// In the dictionary, an ending that begins with a digit may be a note, so the word is also listed
// without it.
fn Course.listed(self) -> List<Text> {
  var listed = @dictionary + @taught_by(@weeks.size)
  for word in @dictionary {
    (stem, ending) = unicode.split_suffix_where(word, it => it is 'T' | '3')
    if ending.starts_with("3") { listed.push(stem) }
  }

  listed
}

// Returns what each of a text's passages may be read as, those with shorter words first.
fn Course.divide(self, text: Str) -> List<List<List<Text>>> {
  listed = @listed()
  passages = model.passages(listed, text)
  List.filled_by(passages.size, at => {
    (before, after) = (passages[..at].join(""), passages[at + 1..].join(""))
    model.readings(listed, @phrases, passages[at], Neighbors { before, after })
  })
}

fn Course.word_note(self, word: Str, week: Int) -> Text {
  familiar = @taught_by(week).join("")
  characters = Set.of(word.char_list().map(character => "{character}")).keys()
  new = characters.filter(it => model.has_chinese(it) and not familiar.contains(it))
  timing = @first_week(word).map(first => "early, taught in week {first}") else "never taught"
  if not new.is_empty() {
    return "{word}: {timing}; unfamiliar character{if new.size > 1 { "s" } else { "" }} {new.join(" ")}"
  }

  if word.char_count() == 1 {
    return "{word}: {timing}; familiar character, new as a word by itself"
  }

  "{word}: {timing}; new combination of familiar characters"
}

// Returns the words that any of the divisions has, by where they start and then by size.
fn words_in_order(divisions: [List<Text>]) -> List<Text> {
  var placed = List<(Int, Text)>()
  for division in divisions {
    for at, end in model.cuts(division) { placed.push((end - division[at].size, division[at])) }
  }

  Set.of(placed.sorted().map(((_, word)) => word)).keys()
}

pub data Counts { untaught: Int = 0, uncertain: Int = 0, never_again: Int = 0, overdue: Int = 0 }

// Marks passages that have no instruction between them.
fn Course.mark_passages(
  self,
  passages: [List<List<Text>>],
  week: Int,
  edit counts: Counts,
  edit notes: List<List<Text>>,
) -> Text {
  taught = @taught_by(week)
  var marked = "", previous = ""
  for divisions in passages {
    scores = divisions.map(division => model.untaught_words(taught, division).size)
    (fewest, most) = (scores.min() else never, scores.max() else never)
    easiest = divisions[scores.find_last_where(score => score == fewest) else never]
    (one, other) = (easiest.join("|"), divisions[scores.find(most) else never].join("|"))
    if model.has_chinese(previous) and model.has_chinese(easiest[0]) { marked.add("|") }
    previous = easiest[easiest.size - 1]

    words = model.untaught_words(taught, words_in_order(divisions)).map(it => @word_note(it, week))
    indented = words.map(note => "  {note}")
    if most == 0 {
      marked.add(one)
    } else if fewest == 0 {
      counts.uncertain += 1
      marked.add("[?{one}]")
      notes.push_unique(["uncertain: known as {one}, but not as {other}"] + indented)
    } else {
      counts.untaught += 1
      marked.add("[{one}]")
      heading = "not known however it's divided: {one} or {other}"
      notes.push_unique(if divisions.size == 1 { words } else { [heading] + indented })
    }
  }

  marked
}

// Returns the marked line, and the notes below it.
fn Course.mark(self, line: Str, week: Int, edit counts: Counts) -> (Text, List<Text>) {
  passages = @divide(line)
  written = passages.map(divisions => divisions[0].join(""))
  var marked = "", notes = List<List<Text>>(), first = 0
  for run in model.in_instructions(@instructions, written).chunks_by(it => it) {
    end = first + run.size
    if run[0] {
      marked.add("\{" + written[first..end].join("") + "}")
    } else {
      marked.add(@mark_passages(passages[first..end], week, edit counts, edit notes))
    }

    first = end
  }

  (marked, notes.flat_map(lines => lines))
}

fn Course.week_section(self, week: Int, edit counts: Counts) -> Text {
  var body = ""
  for index, lines in @weeks[week - 1].texts {
    for at, line in lines {
      (marked, notes) = @mark(line, week, edit counts)
      if notes.is_empty() and not @shows_all_lines { continue }
      body.add("  {file_name(week, index)}:{at + 1}: {marked}\n")
      for note in notes { body.add("    {note}\n") }
    }
  }

  if @weeks[week - 1].texts.is_empty() { body = "  No texts.\n" }
  "Week {week}\n{if body.is_empty() { "  Every word is known.\n" } else { body }}\n"
}

// The words that every division of one of a week's passages has, and those that only some have.
data Uses { certain: List<Text> = [], possible: List<Text> = [] }

fn Course.uses(self, week: Week) -> Uses {
  var uses = Uses {}
  for divisions in week.texts.flat_map(lines => lines).flat_map(line => @divide(line)) {
    for word in words_in_order(divisions) {
      is_in_all = divisions.all(division => division.has(word))
      if is_in_all { uses.certain.push(word) } else { uses.possible.push(word) }
    }
  }

  uses
}

fn possible_uses(uses: [Uses], word: Str, unused: [Int]) -> Text {
  weeks = unused.filter(week => uses[week - 1].possible.has(word)).map(week => "week {week}")
  if weeks.is_empty() { return "" }
  " (possibly used in {weeks.join(", ")}, where the text divides more than one way)"
}

fn describe(run: [Int]) -> Text {
  if run.size == 1 { "week {run[0]}" } else { "weeks {run[0]}-{run[run.size - 1]}" }
}

fn Course.review_sections(self, edit counts: Counts) -> Text {
  uses = @weeks.map(week => @uses(week))
  var never_again = "", overdue = ""
  for word in Set.of(@taught_by(@weeks.size)).keys().filter(word => not @known.has(word)) {
    taught = @first_week(word) else never
    later = List.filled_by(@weeks.size - taught, index => taught + 1 + index)
    chances: List<Int> = if later.is_empty() { [taught] } else { later }
    gaps =
      later.split_where(week => uses[week - 1].certain.has(word)).filter(run => run.size > @max_gap)
    if not chances.any(week => uses[week - 1].certain.has(word)) {
      counts.never_again += 1
      never_again.add("  {word}: taught in week {taught}{possible_uses(uses, word, chances)}\n")
    } else if not gaps.is_empty() {
      counts.overdue += 1
      possible = possible_uses(uses, word, gaps.flat_map(run => copy run))
      weeks = gaps.map(run => describe(run)).join(", ")
      overdue.add("  {word}: taught in week {taught}, unused in {weeks}{possible}\n")
    }
  }

  limit = if @max_gap == 1 { "1 week" } else { "{@max_gap} weeks" }
  (if never_again.is_empty() { "" } else { "Never used again\n{never_again}\n" })
    + if overdue.is_empty() { "" } else { "More than {limit} without review\n{overdue}\n" }
}

fn Course.break_warnings(self, week: Int) -> Text {
  words = @listed().filter(word => not model.is_phrase(@phrases, word))
  var warnings = ""
  for index, lines in @weeks[week - 1].texts {
    for at in 1..lines.size {
      word = model.broken_word(words, @taught_by(week), lines[at - 1], lines[at]) else continue
      warnings.add("untaught: warning: {file_name(week, index)}:{at}: ")
      warnings.add("{word} may be broken across lines, and isn't known in week {week}\n")
    }
  }

  warnings
}

pub data Outcome { report: Text, warnings: Text, counts: Counts, exit_code: u8 }

pub fn Course.outcome(self) -> Outcome {
  var report = "", warnings = "", counts = Counts {}
  for at, week in @weeks {
    report.add(@week_section(at + 1, edit counts))
    for index, lines in week.texts {
      if lines.any(line => model.has_chinese(line)) { continue }
      warnings.add("untaught: warning: {file_name(at + 1, index)} has no Chinese characters\n")
    }
  }

  for week in 1..=@weeks.size { warnings.add(@break_warnings(week)) }

  report.add(@review_sections(edit counts))
  report.add("Passages: {counts.untaught} untaught, {counts.uncertain} uncertain.\n")
  report.add("Taught words: {counts.never_again} never used again, ")
  report.add("{counts.overdue} too long without review.\n")
  Outcome { report, warnings, counts, exit_code: if counts == Counts {} { 0 } else { 1 } }
}

// Returns the place of each text line in `report`, with each word that its notes call never taught.
fn never_taught_notes(report: Str) -> List<(Text, Text)> {
  var notes = List<(Text, Text)>(), place = ""
  for line in report.lines() {
    if line.starts_with("  text-") { place = line.cut_text(": ").0.trim() }
    if line.cut_text(": never taught; ") is (word, some(_)) {
      notes.push_unique((place, word.trim()))
    }
  }

  notes
}

// Returns what --phrases prints, which is worked out from the report's own lines.
pub fn Course.suggestions(self) -> Text {
  notes = never_taught_notes(@outcome().report)
  planned = @taught_by(@weeks.size)
  var lines = List<(Int, Text)>()
  for word in Set.of(notes.map(((_, noted)) => noted)) {
    ways = model.all_cuts("", word).filter(parts => parts.all(part => planned.has(part)))
    best = ways.min_by(parts => (parts.size, parts.map(part => -part.char_count()))) else continue
    places = notes.filter(((_, noted)) => noted == word).map(((place, _)) => place)
    count = places.size.with_noun("line")
    lines.push((-places.size, "# phrase: {best.join("+")}  # {count}, first at {places[0]}\n"))
  }

  lines.sorted_by(((rank, _)) => rank).map(((_, line)) => line).join("")
}
