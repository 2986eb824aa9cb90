import random
import ./division
import ./lexicon { Lexicon }
import ./model
import ./phrases { Phrases }
import ./plan { Phrase, Plan, Week }

// Judges each passage of `text` in the first week.
fn judge_text(
  listed: [Text],
  taught: [Text],
  text: Str,
  ruled: [List<Text>] = [],
) -> List<Judgment> {
  plan = Plan {
    weeks: [Week { title: "", words: taught }],
    phrases: ruled.map(parts => Phrase { line_number: 1, parts }),
  }

  syllabus = Syllabus(plan)
  passages = division.passages(Lexicon(listed), Phrases(plan, Set.of(listed)), text)
  passages.map(passage => judge(passage, syllabus, 1))
}

fn words_of(pieces: [Piece]) -> List<Text> { pieces.map(piece => piece.word) }

fn describe(taught: [Text], text: Str) -> List<Text> {
  listed: List<Text> = ["东", "西", "东西", "研究", "研究生", "生命", "命"]
  judge_text(listed, taught, text).map(judgment => {
    alternative = judgment.alternative.map(pieces => " or " + words_of(pieces).join("|")) else ""
    "{judgment.verdict.name} {words_of(judgment.division).join("|")}{alternative}"
  })
}

test "a word isn't known just because its characters are" {
  expect describe(["东", "西"], "东西") == ["untaught 东西"]
  expect describe(["东西"], "东西。东") == ["known 东西", "known 。", "untaught 东"]
}

test "a character that's in no list is untaught" { expect describe([], "猫") == ["untaught 猫"] }

test "divisions that disagree are uncertain, and the known one comes first" {
  expect describe(["研究", "生命"], "研究生命") == ["uncertain 研究|生命 or 研究生|命"]
  expect describe(["研究生", "命"], "研究生命") == ["uncertain 研究生|命 or 研究|生命"]
}

test "divisions that agree aren't uncertain" {
  expect describe(["研究", "生命", "研究生", "命"], "研究生命") == ["known 研究生|命 or 研究|生命"]
  expect describe(["研究", "命"], "研究生命") == ["untaught 研究生|命 or 研究|生命"]
}

fn expect_model_agrees(listed: [Text], taught: [Text], text: Str, ruled: [List<Text>] = []) {
  passages = model.passages(listed, text)
  judgments = judge_text(listed, taught, text, ruled)
  expect judgments.size == passages.size
  for at, judgment in judgments {
    divisions = model.readings(listed, ruled, passages[at])
    counts = divisions.map(one => model.untaught_words(taught, one).size)
    expect (judgment.verdict is :known) == counts.all(count => count == 0)
    expect (judgment.verdict is :untaught) == counts.all(count => count > 0)
    expect judgment.untaught_words
      == Set.of(divisions.flat_map(one => model.untaught_words(taught, one)))

    shown = words_of(judgment.division)
    expect divisions.has(shown) and counts.min() == model.untaught_words(taught, shown).size
    expect counts.find_last_where(count => count == counts.min()) == divisions.find(shown)
    expect (judgment.alternative is none) == (divisions.size == 1)
    if judgment.alternative is some(pieces) {
      other = words_of(pieces)
      expect other != shown
      expect divisions.has(other) and counts.max() == model.untaught_words(taught, other).size
      expect counts.find_where(count => count == counts.max()) == divisions.find(other)
    }
  }
}

test "verdicts agree with the model" (words: List<(model.Word, Bool)>, letters: model.Letters) {
  expect_model_agrees(
    words.map(((word, _)) => model.spell(word.letters)),
    words.filter(((_, is_taught)) => is_taught).map(((word, _)) => model.spell(word.letters)),
    model.spell(letters),
  )
}

test "verdicts agree with the model on long words" (seed: u64) {
  var rng = random.new(seed)
  for _ in 0..5 {
    sample = model.draw_sample(edit rng)
    expect_model_agrees(sample.words, sample.words.filter(_ => rng.below(3) > 0), sample.text)
  }
}

// Generated texts seldom have many ties. These do, and each word is missing, listed or taught.
test "verdicts agree with the model for every choice of overlapping words" {
  words: List<Text> = ["东", "西", "东西", "西东", "东东", "东西东"]
  for choice in 0..3.pow(words.size) {
    var listed = List<Text>(), taught = List<Text>()
    for at, word in words {
      state = choice / 3.pow(at) % 3
      if state >= 1 { listed.push(word) }
      if state == 2 { taught.push(word) }
    }

    for text in ["东西东西东", "西东西东西", "东东东西东西东"] {
      expect_model_agrees(listed, taught, text)
    }
  }
}

// 东|西|南|北 is known, but would take 西 from one phrase and 南 from the other.
test "a division takes all of a phrase's parts, or none" {
  listed: List<Text> = ["东", "北", "东西", "南北", "东西南", "西南北"]
  ruled: List<List<Text>> = [["东西", "南"], ["西", "南北"]]
  [judgment] = judge_text(listed, ["东", "西", "南", "北"], "东西南北", ruled) else never
  expect judgment.verdict == :untaught
}

// Each word is missing, listed, taught, or a phrase that's cut in one of its ways.
test "verdicts agree with the model for drawn rulings on overlapping words" (seed: u64) {
  var rng = random.new(seed)
  for _ in 0..10 {
    var listed = List<Text>(), taught = List<Text>(), ruled = List<List<Text>>()
    for word in ["东", "西", "东西", "西东", "东东", "东西东", "西东西", "东东西", "东西东西"] {
      state = rng.below(5)
      if state >= 1 { listed.push(word) }
      if state == 2 { taught.push(word) }
      cuts = model.all_cuts("", word).filter(parts => {
        parts.size > 1 and parts.all(part => part.char_count() == 1 or listed.has(part))
      })

      if state >= 3 and rng.choice(cuts) is some(parts) { ruled.push(parts) }
    }

    for text in ["东西东西东", "西东西东西", "东东东西东西东"] {
      expect_model_agrees(listed, taught, text, ruled)
    }
  }
}
