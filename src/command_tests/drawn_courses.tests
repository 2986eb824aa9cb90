// The whole command on drawn courses, compared with the slow model or with another run.

import random
import server/scenarios { CommandResult, read_file, run_command, write_file }
import ../course_model
import ../main { with_empty_disk }

// With candidates, a course has words for --phrases to find, and half of the time, some phrases.
type CourseKind = plain | with_phrases | with_candidates

fn write_drawn_course(
  edit rng: random.Rng,
  kind: CourseKind,
  has_instructions: Bool = false,
) -> course_model.Course {
  var drawn = course_model.draw(edit rng)
  match kind {
    :plain => {}
    :with_phrases => drawn.draw_phrases(edit rng)
    :with_candidates => {
      if rng.below(2) == 0 { drawn.draw_phrases(edit rng) } else { drawn.leave_out_words(edit rng) }
      drawn.draw_compounds(edit rng)
    }
  }

  if has_instructions { drawn.draw_instructions(edit rng) }
  for (name, contents) in drawn.files(edit rng) { write_file("c/{name}", contents) }
  drawn
}

// Runs the command on a drawn course, and returns what the model counted in it.
fn expect_model_agrees(
  seed: u64,
  kind: CourseKind,
  has_instructions: Bool = false,
) -> course_model.Counts {
  var rng = random.new(seed)
  drawn = write_drawn_course(edit rng, kind, has_instructions)
  expected = drawn.outcome()
  all = if drawn.shows_all_lines { " --all" } else { "" }
  expect run_command("c --max-gap {drawn.max_gap}{all}") == CommandResult {
    exit_code: expected.exit_code,
    stdout: expected.report,
    stderr: expected.warnings,
  }

  expected.counts
}

test "a drawn course gets the model's report and exit code" (seed: u64) with scenarios {
  with_empty_disk(() => { _ = expect_model_agrees(seed, :plain) })
}

test "a drawn course with phrases gets the model's report" (seed: u64) with scenarios {
  with_empty_disk(() => { _ = expect_model_agrees(seed, :with_phrases) })
}

test "a drawn course with instructions gets the model's report" (seed: u64, has_phrases: Bool)
    with scenarios {
  with_empty_disk(() => {
    kind: CourseKind = if has_phrases { :with_phrases } else { :plain }
    _ = expect_model_agrees(seed, kind, has_instructions: true)
  })
}

// The exit code only shows that a kind of finding counts if a course has no other kind.
test "courses with no findings, or with just one kind, get the model's exit code" with scenarios {
  with_empty_disk(() => {
    var kinds_seen = Set<(Bool, Bool, Bool, Bool)>()
    for seed in 0..300 {
      found = expect_model_agrees(u64(seed), :plain)
      kinds_seen.add(
        (found.untaught > 0, found.uncertain > 0, found.never_again > 0, found.overdue > 0)
      )
    }

    expect kinds_seen.has_all(Set.of([
      (false, false, false, false),
      (true, false, false, false),
      (false, true, false, false),
      (false, false, true, false),
      (false, false, false, true),
    ]))
  })
}

fn expect_model_candidates(seed: u64, has_instructions: Bool) {
  var rng = random.new(seed)
  drawn = write_drawn_course(edit rng, :with_candidates, has_instructions)
  expected = drawn.suggestions()
  expect run_command("c --phrases") == CommandResult {
    exit_code: if expected.is_empty() { 0 } else { 1 },
    stdout: expected,
    stderr: drawn.outcome().warnings,
  }
}

test "a drawn course gets the model's candidates" (seed: u64) with scenarios {
  with_empty_disk(() => expect_model_candidates(seed, has_instructions: false))
}

test "a drawn course with instructions gets the model's candidates" (seed: u64) with scenarios {
  with_empty_disk(() => expect_model_candidates(seed, has_instructions: true))
}

// Returns each note on a word and each warning, without those that are about one of `ruled`.
fn other_findings(answer: CommandResult, ruled: [Text]) -> Set<Text> {
  var found = Set<Text>(), week = "", place = ""
  for line in answer.stdout.lines() {
    if line.starts_with("Week ") { week = line }
    if line.starts_with("  text-") { place = line.cut_text(": ").0 }
    note = line.trim()
    if note.contains("; ") and not ruled.has(note.cut(':').0) { found.add("{week}{place} {note}") }
  }

  for warning in answer.stderr.lines() {
    if not ruled.any(word => warning.contains(": {word} may be broken")) { found.add(warning) }
  }

  found
}

// Pastes a drawn course's candidates into its plan, and then uncomments some. Returns how many.
fn expect_candidates_can_be_pasted(edit rng: random.Rng) -> Int {
  _ = write_drawn_course(edit rng, :with_candidates)
  plan_text = read_file("c/plan.txt") else never
  (checked, offered) = (run_command("c"), run_command("c --phrases"))
  write_file("c/plan.txt", offered.stdout + plan_text + offered.stdout)
  expect (run_command("c"), run_command("c --phrases")) == (checked, offered)

  chosen = offered.stdout.lines().filter(_ => rng.below(3) > 0)
  write_file("c/plan.txt", plan_text + chosen.map(line => "{line[1..]}\n").join(""))
  expect run_command("c --phrases").stdout.lines()
    == offered.stdout.lines().filter(line => not chosen.has(line))

  after = run_command("c")
  ruled = chosen.map(line => line.words().list()[2].replace("+", ""))
  expect after.exit_code != 2
  expect other_findings(after, []).has_all(other_findings(checked, ruled))
  chosen.size
}

test "candidates may be pasted and uncommented, and hide no other untaught word" with scenarios {
  with_empty_disk(() => {
    var rng = random.new(1), ruling_count = 0
    for _ in 0..200 { ruling_count += expect_candidates_can_be_pasted(edit rng) }
    expect ruling_count >= 100
  })
}

// Returns a report without its count of passages, and without the lines at `places` and their
// notes.
fn report_without(report: Str, places: [Text]) -> List<Text> {
  var kept = List<Text>(), is_dropped = false
  for line in report.lines() {
    if not line.starts_with("    ") {
      is_dropped = line.starts_with("Passages: ") or places.any(it => line.starts_with("  {it}: "))
    }

    if not is_dropped { kept.push(line) }
  }

  kept
}

test "listing instructions changes no other line, no review list and no warning" with scenarios {
  with_empty_disk(() => {
    var rng = random.new(1), changed_count = 0
    for _ in 0..200 {
      var drawn = write_drawn_course(edit rng, :with_candidates)
      command = "c --all --max-gap {drawn.max_gap}"
      before = run_command(command)
      drawn.draw_instructions(edit rng)
      listed = drawn.instructions.map(instruction => "instruction: {instruction}\n").join("")
      write_file("c/plan.txt", listed + (read_file("c/plan.txt") else never))
      after = run_command(command)

      places = drawn.places_with_instructions()
      expect report_without(after.stdout, places) == report_without(before.stdout, places)
      expect after.stderr == before.stderr
      if after != before { changed_count += 1 }
    }

    expect changed_count >= 100
  })
}
