// A set of spellings, and the search for those that start at a place in a text. It holds the words
// that texts are divided into, the plan's words for --phrases, or the instructions. It doesn't
// record which words have been taught, so a division can't depend on that.

import ./characters { is_inside_run, may_be_word_edge }

// A trie, whose nodes are numbered. `ends_word` says whether a word ends at each node. For proofs,
// `paths` has the characters that lead to each node, and `spellings` has the words that were added.
pub type Lexicon {
  children: Map<(Size, Char), Size>,
  ends_word: List<Bool>,
  paths: ProofOnly<List<List<Char>>>,
  spellings: ProofOnly<List<List<Char>>>,
}
  claim @paths.size == @ends_word.size and is_trie(@children, @paths)

  // The trie has the words that were added, and no others.
  claim every spelling in @spellings {
    node_at(@children, spelling) is some(node) and @ends_word.get(node) == true
  }

  claim every node, path in @paths {
    if @ends_word.get(node) == true { @spellings.has(path) }
  }

const root = 0

spec fn is_trie(children: Map<(Size, Char), Size>, paths: [List<Char>]) -> Bool {
  paths.size > 0 and paths[root].is_empty() and every edge, child in children {
    edge.0 < paths.size and child < paths.size and paths[child] == paths[edge.0] + [edge.1]
  }
}

spec fn node_at(children: Map<(Size, Char), Size>, spelling: [Char]) -> Size? {
  last = spelling.last() else return some(root)
  parent = node_at(children, spelling[..spelling.size - 1]) else return none
  children.get((parent, last))
}

pub spec fn Lexicon.has(self, spelling: [Char]) -> Bool { @spellings.has(spelling) }

// A listed word is spelled there, and neither begins nor ends inside a number or a Latin word.
pub spec fn Lexicon.has_word_at(self, text: [Char], start: Int, end: Int) -> Bool {
  0 <= start < end <= text.size
    and @has(text[start..end])
    and not is_inside_run(text, start)
    and not is_inside_run(text, end)
}

// Each of `listed` has to be in its standard spelling, and may be repeated.
pub fn Lexicon.new(listed: [Text]) -> Lexicon {
  claim every spelling: List<Char> {
    result.has(spelling) == any word in listed { word.chars.remaining() == spelling }
  }

  var lexicon = Lexicon {
    children: Map(),
    ends_word: [false],
    paths: proof_only([[]]),
    spellings: proof_only([]),
  }

  for word in listed { lexicon.add(word) }
  lexicon
}

fn Lexicon.add(edit self, word: Str) {
  require not word.is_empty()
  claim every spelling: List<Char> {
    @has(spelling) == ((old self).has(spelling) or spelling == word.chars.remaining())
  }

  var node: Size = root
  spec written = word.chars.remaining()
  spec var done = 0
  for character in word.chars {
    invariant 0 <= done <= written.size and _rest.chars.remaining() == written[done..]
    invariant @paths.size == @ends_word.size and is_trie(@children, @paths)
    invariant node < @paths.size and @paths[node] == written[..done]
    invariant node_at(@children, written[..done]) == node
    invariant every spelling in @spellings {
      node_at(@children, spelling) is some(end) and @ends_word.get(end) == true
    }

    invariant every end, path in @paths {
      if @ends_word.get(end) == true { @spellings.has(path) }
    }

    spec done += 1
    spec before = @children
    node = @children.get_or_insert((node, character), @ends_word.size)
    if node == @ends_word.size {
      @ends_word.push(false)
      @paths = proof_only(@paths + [written[..done]])
    }

    prove every spelling in @spellings {
      node_at(@children, spelling) == node_at(before, spelling)
    } by {
      nodes_stay(before, @children, spelling)
    }

    proof nodes_stay(before, @children, written[..done - 1])
    prove written[..done][..done - 1] == written[..done - 1]
  }

  @ends_word[node] = true
  @spellings = proof_only(@spellings + [written])
}

// Returns where each word that starts at `start` ends, shortest first. `text` has to be in its
// standard spelling.
pub fn Lexicon.word_ends(self, text: [Char], start: Size) -> List<Size> {
  claim every end in result { @has_word_at(text, start, end) }
  claim every end in 0..=text.size {
    if @has_word_at(text, start, end) { result.has(end) }
  }

  if not may_be_word_edge(text, start) { return [] }

  sizes = @word_sizes(text[start..])
  var ends = sizes.map(size => Size(start + size))
  prove every end in start + 1..=text.size { ends.has(end) == @has(text[start..end]) } by {
    prove sizes.has(end - start) == @has(text[start..end])
  }

  ends.retain(end => may_be_word_edge(text, end))
  ends
}

// Returns the size of each listed spelling that `text` begins with, shortest first.
pub fn Lexicon.word_sizes(self, text: [Char]) -> List<Size> {
  claim every size in result { 1 <= size <= text.size and @has(text[..size]) }
  claim every size in 1..=text.size {
    if @has(text[..size]) { result.has(size) }
  }

  var sizes = List<Size>(), node: Size = root
  for at, character in text {
    invariant node < @paths.size and @paths[node] == text[..at]
    invariant node_at(@children, text[..at]) == node

    node = @children.get((node, character)) else {
      prove every size in at + 1..=text.size { not @has(text[..size]) } by {
        prefix_has_node(@children, text[..size], at + 1)
      }

      break
    }

    if @ends_word[node] { sizes.push(at + 1) }
  }

  sizes
}

proof fn nodes_stay(
  before: Map<(Size, Char), Size>,
  after: Map<(Size, Char), Size>,
  spelling: [Char],
) {
  require every edge, child in before { after.get(edge) == child }
  claim if node_at(before, spelling) is some(node) { node_at(after, spelling) == node }

  if spelling.size > 0 { nodes_stay(before, after, spelling[..spelling.size - 1]) }
}

proof fn prefix_has_node(children: Map<(Size, Char), Size>, spelling: [Char], size: Int) {
  require 0 <= size <= spelling.size
  claim if node_at(children, spelling) is not none {
    node_at(children, spelling[..size]) is not none
  }

  if size < spelling.size {
    prefix_has_node(children, spelling[..spelling.size - 1], size)
  }
}
