// A slow, obvious version of the rules, for tests to compare the program with. It lists every
// division of a text, and calls none of the program's code.

import random
import unicode

// With so few characters, generated words and texts often overlap.
pub table Letter | text: Str {
  east           | "东"
  west           | "西"
  south          | "南"
  latin          | "T"
  digit          | "3"
}

fn Letter.is_chinese(self) -> Bool { self is :east | :west | :south }

pub type Letters = List<Letter> where it.size <= 9

// Like a real word, it has a Chinese character.
pub data Word { letters: List<Letter> } where letters.size <= 3, letters.any(it => it.is_chinese())

pub fn spell(letters: [Letter]) -> Text { letters.map(letter => letter.text).join("") }

pub fn has_chinese(text: Str) -> Bool { text.chars.any(it => it is '东' | '西' | '南') }

pub data Sample { text: Text, words: List<Text> }

// Draws a text, and words of up to eight characters. They're cut from the text, since a long word
// that was drawn by itself would hardly ever be found there.
pub fn draw_sample(edit rng: random.Rng) -> Sample {
  letters = List.filled_by(4 + rng.below(9), _ => Letter.all[rng.below(Letter.all.size)])
  longest = 2 + rng.below(7)
  var words = List<Text>()
  for _ in 0..rng.below(13) {
    word = letters[rng.below(letters.size)..].first_items(1 + rng.below(longest))
    if word.any(letter => letter.is_chinese()) { words.push_unique(spell(word)) }
  }

  Sample { text: spell(letters), words }
}

fn run_together(left: Str, right: Str) -> Bool {
  ["T", "3"].any(letter => left.ends_with(letter) and right.starts_with(letter))
}

pub fn may_stand_between(before: Str, word: Str, after: Str) -> Bool {
  not run_together(before, word) and not run_together(word, after)
}

// Returns every way to divide `text`, which is between `before` and `beyond`, into listed words and
// single characters.
fn all_divisions(listed: [Text], before: Str, text: Str, beyond: Str) -> List<List<Text>> {
  if text.is_empty() { return [[]] }

  var divisions = List<List<Text>>()
  for size in 1..=text.char_count() {
    first: Text = text.first_chars(size)
    after = text[first.size..]
    is_word = listed.has(first) and may_stand_between(before, first, after + beyond)
    if size > 1 and not is_word { continue }
    for rest in all_divisions(listed, first, after, beyond) { divisions.push([first] + rest) }
  }

  divisions
}

fn cost(listed: [Text], division: [Text]) -> (Int, Int) {
  (division.size, division.count(piece => has_chinese(piece) and not listed.has(piece)))
}

// What a line has on each side of the text that's being divided.
pub data Neighbors { before: Text = "", after: Text = "" }

pub fn best_divisions(
  listed: [Text],
  text: Str,
  neighbors: Neighbors = Neighbors {},
) -> List<List<Text>> {
  divisions = all_divisions(listed, neighbors.before, text, neighbors.after)
  divisions.filter(one => divisions.all(other => cost(listed, one) <= cost(listed, other)))
}

// Returns the byte offsets at which a division's pieces end.
pub fn cuts(division: [Text]) -> List<Int> {
  List.filled_by(division.size, at => division[..=at].sum(piece => piece.size))
}

// Cuts `text` wherever all of its best divisions do.
pub fn passages(listed: [Text], text: Str) -> List<Text> {
  divisions = best_divisions(listed, text)
  var found = List<Text>(), start = 0
  for end in 1..=text.size {
    if divisions.all(division => cuts(division).has(end)) {
      found.push(text[start..end])
      start = end
    }
  }

  found
}

// Each of `phrases` is a list of parts.
pub fn is_phrase(phrases: [List<Text>], word: Str) -> Bool {
  phrases.any(parts => parts.join("") == word)
}

fn with_parts(phrases: [List<Text>], division: [Text]) -> List<Text> {
  var words = copy division
  while words.find_where(word => is_phrase(phrases, word)) is some(at) {
    parts = phrases.first_where(it => it.join("") == words[at]) else never
    words = words[..at] + parts + words[at + 1..]
  }

  words
}

// Returns what the best divisions come out as, once each, and those with shorter words first.
pub fn readings(
  listed: [Text],
  phrases: [List<Text>],
  text: Str,
  neighbors: Neighbors = Neighbors {},
) -> List<List<Text>> {
  Set.of(best_divisions(listed, text, neighbors).map(division => with_parts(phrases, division)))
    .keys()
    .sorted_by(division => cuts(division))
}

// Returns every way to cut `word`, which follows `before`, into parts that have Chinese.
pub fn all_cuts(before: Str, word: Str) -> List<List<Text>> {
  if word.is_empty() { return [[]] }

  var found = List<List<Text>>()
  for size in 1..=word.char_count() {
    first: Text = word.first_chars(size)
    if not has_chinese(first) or run_together(before, first) { continue }
    for rest in all_cuts(first, word[first.size..]) { found.push([first] + rest) }
  }

  found
}

pub fn untaught_words(taught: [Text], division: [Text]) -> List<Text> {
  division.filter(piece => has_chinese(piece) and not taught.has(piece))
}

// Tries each end of `line` with each start of `next_line`, from the left.
pub fn broken_word(listed: [Text], taught: [Text], line: Str, next_line: Str) -> Text? {
  (above, _) = unicode.split_suffix_where(line, it => it.is_space())
  var found = List<Text>()
  for skipped in 0..above.char_count() {
    for taken in 1..=next_line.char_count() {
      (before, below) = (above.first_chars(skipped), next_line.first_chars(taken))
      word = above[before.size..] + below
      if may_stand_between(before, word, next_line[below.size..]) { found.push(word) }
    }
  }

  found.retain(word => listed.has(word) and not taught.has(word))
  found.first_where(word => found.all(other => other.char_count() <= word.char_count()))
}

// Says which of a line's passages are in a run of whole passages that spells an instruction.
pub fn in_instructions(instructions: [Text], passages: [Text]) -> List<Bool> {
  var found = List.filled(passages.size, false)
  for first in 0..passages.size {
    for end in first + 1..=passages.size {
      if not instructions.has(passages[first..end].join("")) { continue }
      for at in first..end { found[at] = true }
    }
  }

  found
}
