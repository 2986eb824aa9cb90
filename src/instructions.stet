// Finds the teacher's quiz instructions in a line. She explains them aloud, so they aren't checked.

import ./characters { is_inside_run, may_be_word_edge, spelled }
import ./lexicon { Lexicon }

// An instruction lists no word, so these aren't in the lexicon that texts are divided by.
pub type Instructions { spellings: Lexicon }

// If an instruction cuts a number or a Latin word, `rest_of_run` is the part that's outside it.
// That's kept apart from the ordinary text, or else 2月 would be found in {第1}2月.
pub type Role = ordinary | instruction | rest_of_run

// Bytes `start..end` of a line, whose characters all have one role.
pub data Stretch { role: Role, start: Size, end: Size }

pub spec fn Instructions.has(self, spelling: [Char]) -> Bool { @spellings.has(spelling) }

// `text[at]` is in a stretch that spells an instruction.
pub spec fn Instructions.cover(self, text: [Char], at: Int) -> Bool {
  any start: Int, end: Int {
    0 <= start <= at < end <= text.size and @has(text[start..end])
  }
}

// Each of `listed` has to be in its standard spelling.
pub fn Instructions.new(listed: [Text]) -> Instructions {
  claim every spelling: List<Char> {
    result.has(spelling) == any instruction in listed { instruction.chars.remaining() == spelling }
  }

  var spellings = Lexicon.new()
  for instruction in listed { spellings.add(instruction) }
  Instructions { spellings }
}

// Says which characters are in an instruction. `text` has to be in its standard spelling.
fn Instructions.find(self, text: [Char]) -> List<Role> {
  claim result.size == text.size
  claim every at, role in result {
    role == if @cover(text, at) { :instruction } else { :ordinary }
  }

  var roles = List<Role>(), furthest = 0
  for at in 0..text.size {
    // Of the instructions that start earlier, the one that reaches furthest ends at `furthest`.
    invariant every start: Int, end: Int {
      if 0 <= start < at and start < end <= text.size and @has(text[start..end]) { end <= furthest }
    }

    invariant furthest == 0 or any start in 0..at {
      start < furthest <= text.size and @has(text[start..furthest])
    }

    invariant roles.size == at

    sizes = @spellings.word_sizes(text[at..])
    prove every end in at + 1..=text.size { sizes.has(end - at) == @has(text[at..end]) }
    if sizes.max() is some(longest) { furthest = max(furthest, at + longest) }
    roles.push(if at < furthest { :instruction } else { :ordinary })
  }

  roles
}

fn set_cut_runs_apart(text: [Char], edit roles: List<Role>) {
  require roles.size == text.size
  claim roles.size == text.size
  claim every at, role in roles { (role is :instruction) == ((old roles)[at] is :instruction) }

  // Ordinary text neither begins nor ends inside a run, and loses only digits and letters.
  claim every at in 1..text.size {
    if is_inside_run(text, at) { (roles[at - 1] is :ordinary) == (roles[at] is :ordinary) }
  }

  claim every at, role in roles {
    role == (old roles)[at] or text[at] is '0'..='9' | 'A'..='Z' | 'a'..='z'
  }

  for at in 1..text.size {
    invariant every done in 1..min(at, text.size) {
      if is_inside_run(text, done) and roles[done] is :ordinary { roles[done - 1] is :ordinary }
    }

    if roles[at] is :ordinary
        and roles[at - 1] is not :ordinary
        and not may_be_word_edge(text, at) {
      roles[at] = :rest_of_run
    }
  }

  for at in reverse 1..text.size {
    invariant every place in 1..text.size {
      if is_inside_run(text, place) and roles[place] is :ordinary { roles[place - 1] is :ordinary }
    }

    // The first loop dealt with what follows an instruction, and this one with what precedes it.
    invariant every done in at..text.size {
      if is_inside_run(text, done) and roles[done - 1] is :ordinary { roles[done] is :ordinary }
    }

    if roles[at - 1] is :ordinary
        and roles[at] is not :ordinary
        and not may_be_word_edge(text, at) {
      roles[at - 1] = :rest_of_run
    }
  }
}

// Cuts `line` wherever the role changes, so instructions that overlap or touch are one stretch.
pub fn Instructions.stretches(self, line: Str) -> List<Stretch> {
  spec seen = characters.glyphs(line)
  claim every stretch in result { stretch.start < stretch.end <= line.size }
  claim result.flat_map(stretch => line.bytes[stretch.start..stretch.end]) == line.bytes
  claim every at in 1..result.size { result[at - 1].role != result[at].role }

  // A character is let off exactly if it's part of an instruction that the line spells in full.
  claim every stretch in result {
    every at, glyph in seen {
      if stretch.start <= glyph.start < stretch.end {
        (stretch.role is :instruction) == @cover(spelled(seen), at)
      }
    }
  }

  claim every stretch in result {
    any glyph in seen { glyph.start == stretch.start }
  }

  // Ordinary text can be divided by itself, and no word will take part of a number or a Latin word.
  claim every stretch in result {
    every at, glyph in seen {
      if stretch.role is :ordinary
          and (glyph.start == stretch.start or glyph.start == stretch.end) {
        not is_inside_run(spelled(seen), at)
      }
    }
  }

  glyphs = characters.glyphs(line)
  text = glyphs.map(glyph => glyph.standard)
  var roles = @find(text)
  set_cut_runs_apart(text, edit roles)

  var found = List<Stretch>()
  for at, glyph in glyphs {
    // The stretches so far fill the glyphs that have been passed, and meet where the role changes.
    invariant (found.last()?.end else 0) == if at == 0 { 0 } else { glyphs[at - 1].end }
    invariant every stretch in found {
      at > 0 and stretch.start < stretch.end <= glyphs[at - 1].end
    }

    invariant found.flat_map(stretch => line.bytes[stretch.start..stretch.end])
      == line.bytes[..found.last()?.end else 0]
    invariant every later in 1..found.size { found[later - 1].role != found[later].role }
    invariant every stretch in found {
      every index, it in glyphs {
        if stretch.start <= it.start < stretch.end { stretch.role == roles[index] }
      }
    }

    invariant every stretch in found {
      any it in glyphs { it.start == stretch.start }
    }

    invariant every stretch in found {
      every index in 1..glyphs.size {
        if glyphs[index].start == stretch.start { roles[index - 1] != roles[index] }
      }
    }

    invariant every later in 1..found.size { found[later - 1].end == found[later].start }

    if edit found.last() is some(last) and last.role == roles[at] {
      last.end = glyph.end
    } else {
      found.push(Stretch { role: roles[at], start: glyph.start, end: glyph.end })
    }
  }

  found
}
