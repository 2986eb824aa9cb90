// The words that a text can be divided into. It doesn't record which of them have been taught, so
// a division can't depend on that.

import ./characters { Glyph }

// A trie, whose nodes are numbered. `words` has the word that ends at each node, if any does.
pub type Lexicon { children: Map<(Size, Char), Size>, words: List<Text?> }

const root = 0

pub fn Lexicon.new() -> Lexicon { Lexicon { children: Map(), words: [none] } }

// `word` has to be in its standard spelling.
pub fn Lexicon.add(edit self, word: Str) {
  require not word.is_empty()

  var node: Size = root
  for character in word.chars {
    node = @children.get_or_insert((node, character), @words.size)
    if node == @words.size { @words.push(none) }
  }

  @words[node] = word
}

pub data Match { word: Str, glyph_count: Size }

// Returns each word that `glyphs` begins with, shortest first.
pub fn Lexicon.matches(self, glyphs: [Glyph]) -> List<Match> {
  claim every found in result { 1 <= found.glyph_count <= glyphs.size }

  var found = List<Match>(), node: Size = root
  for at, glyph in glyphs {
    node = @children.get((node, glyph.standard)) else break
    if @words[node] is some(word) { found.push(Match { word, glyph_count: at + 1 }) }
  }

  found
}
