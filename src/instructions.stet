// Finds the teacher's quiz instructions in a line. She explains them aloud, so they aren't checked.

import ./characters
import ./lexicon { Lexicon }

// An instruction lists no word, so these aren't in the lexicon that texts are divided by.
pub type Instructions { spellings: Lexicon }

pub type Role = ordinary | instruction

// Bytes `start..end` of a line, whose characters all have one role.
pub data Stretch { role: Role, start: Size, end: Size }

// Each of `listed` has to be in its standard spelling.
pub fn Instructions.new(listed: [Text]) -> Instructions {
  var spellings = Lexicon.new()
  for instruction in listed { spellings.add(instruction) }
  Instructions { spellings }
}

// Returns the role of each character. `text` has to be in its standard spelling.
fn Instructions.roles(self, text: [Char]) -> List<Role> {
  var roles = List<Role>(), furthest = 0
  for at in 0..text.size {
    for size in @spellings.word_sizes(text[at..]) { furthest = max(furthest, at + size) }
    roles.push(if at < furthest { :instruction } else { :ordinary })
  }

  roles
}

// Cuts `line` wherever the role changes, so instructions that overlap or touch are one stretch.
pub fn Instructions.stretches(self, line: Str) -> List<Stretch> {
  glyphs = characters.glyphs(line)
  roles = @roles(glyphs.map(glyph => glyph.standard))
  var found = List<Stretch>()
  for at, glyph in glyphs {
    if edit found.last() is some(last) and last.role == roles[at] {
      last.end = glyph.end
    } else {
      found.push(Stretch { role: roles[at], start: glyph.start, end: glyph.end })
    }
  }

  found
}
