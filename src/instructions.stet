// Finds the teacher's quiz instructions in a line. She explains them aloud, so they aren't checked.

import ./characters { may_be_word_edge }
import ./lexicon { Lexicon }

// An instruction lists no word, so these aren't in the lexicon that texts are divided by.
pub type Instructions { spellings: Lexicon }

// If an instruction cuts a number or a Latin word, `rest_of_run` is the part that's outside it.
// That's kept apart from the ordinary text, or else 2月 would be found in {第1}2月.
pub type Role = ordinary | instruction | rest_of_run

// Bytes `start..end` of a line, whose characters all have one role.
pub data Stretch { role: Role, start: Size, end: Size }

// Each of `listed` has to be in its standard spelling.
pub fn Instructions.new(listed: [Text]) -> Instructions {
  var spellings = Lexicon.new()
  for instruction in listed { spellings.add(instruction) }
  Instructions { spellings }
}

// Says which characters are in an instruction. `text` has to be in its standard spelling.
fn Instructions.find(self, text: [Char]) -> List<Role> {
  var roles = List<Role>(), furthest = 0
  for at in 0..text.size {
    for size in @spellings.word_sizes(text[at..]) { furthest = max(furthest, at + size) }
    roles.push(if at < furthest { :instruction } else { :ordinary })
  }

  roles
}

fn set_cut_runs_apart(text: [Char], edit roles: List<Role>) {
  for at in 1..text.size {
    if roles[at] is :ordinary
        and roles[at - 1] is not :ordinary
        and not may_be_word_edge(text, at) {
      roles[at] = :rest_of_run
    }
  }

  for at in reverse 1..text.size {
    if roles[at - 1] is :ordinary
        and roles[at] is not :ordinary
        and not may_be_word_edge(text, at) {
      roles[at - 1] = :rest_of_run
    }
  }
}

// Cuts `line` wherever the role changes, so instructions that overlap or touch are one stretch.
pub fn Instructions.stretches(self, line: Str) -> List<Stretch> {
  glyphs = characters.glyphs(line)
  text = glyphs.map(glyph => glyph.standard)
  var roles = @find(text)
  set_cut_runs_apart(text, edit roles)

  var found = List<Stretch>()
  for at, glyph in glyphs {
    if edit found.last() is some(last) and last.role == roles[at] {
      last.end = glyph.end
    } else {
      found.push(Stretch { role: roles[at], start: glyph.start, end: glyph.end })
    }
  }

  found
}
