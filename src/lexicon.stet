// The words that a text can be divided into. It doesn't record which of them have been taught, so
// a division can't depend on that.

import ./characters { Glyph }

// A trie, whose nodes are numbered. `ends_word` says whether a word ends at each node.
pub type Lexicon { children: Map<(Size, Char), Size>, ends_word: List<Bool> }

const root = 0

pub fn Lexicon.new() -> Lexicon { Lexicon { children: Map(), ends_word: [false] } }

// `word` has to be in its standard spelling.
pub fn Lexicon.add(edit self, word: Str) {
  require not word.is_empty()

  var node: Size = root
  for character in word.chars {
    node = @children.get_or_insert((node, character), @ends_word.size)
    if node == @ends_word.size { @ends_word.push(false) }
  }

  @ends_word[node] = true
}

// Returns how many glyphs are in each word that `glyphs` begins with, shortest first.
pub fn Lexicon.word_sizes(self, glyphs: [Glyph]) -> List<Size> {
  claim every size in result { 1 <= size <= glyphs.size }

  var sizes = List<Size>(), node: Size = root
  for at, glyph in glyphs {
    node = @children.get((node, glyph.standard)) else break
    if @ends_word[node] { sizes.push(at + 1) }
  }

  sizes
}
