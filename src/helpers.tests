// Checks that several modules' tests share.

import ./model
import ./passage { Passage }

// Returns each run of segments from byte `start` to the end of the passage.
fn runs_from(passage: Passage, start: Int) -> List<List<Text>> {
  if start == passage.written.size { return [[]] }

  var runs = List<List<Text>>()
  for segment in passage.segments.filter(segment => segment.start == start) {
    for rest in runs_from(passage, segment.end) {
      runs.push(segment.pieces.map(piece => piece.word) + rest)
    }
  }

  runs
}

// Expects that `found` has the model's passages of `text`, each with just its best divisions.
pub fn expect_best_divisions(found: [Passage], listed: [Text], text: Str) {
  expect found.map(passage => "{passage.written}") == model.passages(listed, text)
  for passage in found {
    divisions = model.best_divisions(listed, passage.written)
    expect runs_from(passage, 0) == divisions
    expect passage.is_ambiguous() == (divisions.size > 1)
  }
}
