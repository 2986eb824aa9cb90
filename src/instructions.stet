// Finds the teacher's quiz instructions in a line. She explains them aloud, so they aren't checked.

import ./lexicon { Lexicon }

// An instruction lists no word, so these aren't in the lexicon that texts are divided by.
pub type Instructions { spellings: Lexicon }

pub spec fn Instructions.has(self, spelling: [Char]) -> Bool { @spellings.has(spelling) }

spec fn joined(passages: [List<Char>]) -> [Char] { passages.flat_map(passage => passage) }

// How many characters the first `count` passages have.
spec fn edge(passages: [List<Char>], count: Int) -> Int {
  if 0 <= count <= passages.size { joined(passages[..count]).size } else { 0 }
}

// `passages[at]` is in a run of whole passages that spells an instruction.
pub spec fn Instructions.cover(self, passages: [List<Char>], at: Int) -> Bool {
  any first: Int, end: Int {
    0 <= first <= at < end <= passages.size and @has(joined(passages[first..end]))
  }
}

pub spec fn Instructions.covered(self, passages: [List<Char>]) -> [Bool] {
  range_list(0, passages.size).map(at => @cover(passages, at))
}

// Each of `listed` has to be in its standard spelling.
pub fn Instructions.new(listed: [Text]) -> Instructions {
  claim every spelling: List<Char> {
    result.has(spelling) == any instruction in listed { instruction.chars.remaining() == spelling }
  }

  Instructions { spellings: Lexicon(listed) }
}

// Says which of a line's passages are in an instruction, given their standard spellings. One that
// begins or ends inside a passage doesn't count, since it would hide the word that it cuts.
pub fn Instructions.find(self, passages: [List<Char>]) -> List<Bool> {
  require every passage in passages { passage.size > 0 }
  claim result.size == passages.size
  claim every at, is_covered in result { is_covered == @cover(passages, at) }

  // `is_edge` says whether a passage begins or ends at each place in the whole line's `text`.
  var text = List<Char>(), is_edge: List<Bool> = [true]
  for at, passage in passages {
    invariant text == joined(passages[..at]) and is_edge.size == text.size + 1
    invariant every count in 0..=at { is_edge.get(edge(passages, count)) == true }
    invariant every place in 0..=text.size {
      if is_edge[place] {
        any count in 0..=at { edge(passages, count) == place }
      }
    }

    text.extend(passage)
    is_edge.grow_by(passage.size - 1, false)
    is_edge.push(true)
  }

  // A run of passages is the text between two edges, so it's enough to search that.
  prove every first: Int, end: Int {
    if 0 <= first < end <= passages.size {
      edge(passages, first) < edge(passages, end) <= text.size
        and joined(passages[first..end]) == text[edge(passages, first)..edge(passages, end)]
    }
  }

  var found = List<Bool>(), start = 0, furthest = 0
  for at, passage in passages {
    // Of the instructions that start earlier, the one that reaches furthest ends at `furthest`.
    invariant every first: Int, end: Int {
      if 0 <= first < at and first < end <= passages.size and @has(joined(passages[first..end])) {
        edge(passages, end) <= furthest
      }
    }

    invariant furthest == 0 or any first: Int, end: Int {
      0 <= first < at
        and first < end <= passages.size
        and @has(joined(passages[first..end]))
        and edge(passages, end) == furthest
    }

    invariant start == edge(passages, at) and found.size == at

    sizes = @spellings.word_sizes(text[start..]).filter(size => is_edge[start + size])
    prove every end in at + 1..=passages.size {
      sizes.has(edge(passages, end) - start) == @has(joined(passages[at..end]))
    }

    prove every size in sizes {
      any end in at + 1..=passages.size { edge(passages, end) == start + size }
    }

    if sizes.max() is some(longest) { furthest = max(furthest, start + longest) }
    prove (start < furthest) == @cover(passages, at)
    found.push(start < furthest)
    start += passage.size
  }

  found
}
