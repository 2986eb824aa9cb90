import unicode
import ./course { Course }
import ./phrases { Phrases }
import ./plan

// Returns the line's instructions in angle brackets, and the text between them.
fn cut(listed: [Text], line: Str, dictionary: [Text] = []) -> List<Text> {
  plan_text = listed.map(instruction => "instruction: {instruction}\n").join("") + "week:"
  spans =
    Course(plan.parse(plan_text), Set.of(dictionary), Phrases.empty(), []).check_line(line, 1).spans
  spans.chunks_by(span => span is :instruction(_)).map(run => {
    run
      .map(span => match span {
        :instruction(written) => "<{written}>"
        :passage(judgment) => judgment.division.map(piece => piece.written).join("")
      })
      .join("")
  })
}

test "an instruction is found each time that a line has all of it" {
  expect cut(["填空", "听写"], "填空：我填，填空") == ["<填空>", "：我填，", "<填空>"]
  expect cut(["填空"], "我填") == ["我填"]
  expect cut(["填空"], "") == []
}

test "instructions that overlap, touch or contain each other are one stretch" {
  expect cut(["选词", each("词填空", "填空", "选词填空")], "你选词填空我")
    == ["你", "<选词填空>", "我"]
  expect cut(["选词填空", "词"], "选词填空") == ["<选词填空>"]
  expect cut(["读一读"], "读一读一读一") == ["<读一读一读>", "一"]
  expect cut(["选词"], "选词 选词") == ["<选词>", " ", "<选词>"]
}

test "an instruction's spaces and punctuation have to match" {
  line = each("对/错", "对  / 错", "对\t/ 错", "对\u{2009}/ 错", "对 | 错")
  expect cut(["对 / 错"], line) == [line]
  expect cut(["填空"], "填 空") == ["填 空"]
}

test "look-alikes match, and an invisible character stays with the one before it" {
  expect cut(["1人:"], "\u{200b}１\u{200b}⼈：\u{323}我")
    == ["\u{200b}", "<１\u{200b}⼈：\u{323}>", "我"]
}

// Which forms there are, and what each stands for, comes from Unicode's tables. Its ordinary form
// is the first character that has the same NFKC form.
test "every full-width form matches an ordinary one, whichever the plan has" {
  ordinary_forms =
    List.filled_by(0x3000, code => Char(u32(code))).group_by(it => unicode.nfkc("{it}"))
  var unmatched = List<Char>()
  for code in 0xff00..=0xffef {
    wide = Char(u32(code))

    // An ordinary # would begin a note in the plan.
    if unicode.char_width(wide) != 2 or wide == '＃' { continue }

    ordinary = (ordinary_forms.get(unicode.nfkc("{wide}")) else never)[0]
    for (listed, written) in [(wide, ordinary), (ordinary, wide)] {
      if cut(["对{listed}错"], "对{written}错") != ["<对{written}错>"] {
        unmatched.push_unique(wide)
      }
    }
  }

  expect unmatched == []
}

test "a full-width space, a no-break space and an ordinary one match, one for one" {
  (listed, written) = (each(" ", "\u{3000}", "\u{a0}"), each(" ", "\u{3000}", "\u{a0}"))
  expect cut(["对{listed}错"], "对{written}错") == ["<对{written}错>"]
  expect cut(["对{listed}错"], "对 {written}错") == ["对 {written}错"]
  expect cut(["对 {listed}错"], "对{written}错") == ["对{written}错"]
}

test "each digit or letter is a passage, so an instruction may cut a number or a Latin word" {
  expect cut(["第1"], "第12３T恤") == ["<第1>", "2３T恤"]
  expect cut(["A题"], "卡拉3OKA题") == ["卡拉3OK", "<A题>"]
  expect cut(["第1", "4题"], "第1234题") == ["<第1>", "23", "<4题>"]
}

test "each occurrence counts or not by itself, even if another begins or ends with it" {
  expect cut(["选词", "选词填"], "选词填空", ["填空"]) == ["<选词>", "填空"]
  expect cut(["选词填", "空题"], "选词填空题", ["填空"]) == ["选词填空题"]
  expect cut(["选词填空", "空题"], "选词填空题", ["填空"]) == ["<选词填空>", "题"]
  expect cut(["填", "填空"], "填空", ["填空"]) == ["<填空>"]
}
