// The command. This is the only module that reads files or prints.

import cli
import io
import system
import ./characters
import ./course { Course, LessonText }
import ./dictionary
import ./phrases { Phrases }
import ./plan { Plan }
import ./report
import ./suggestion

// Finds the words that a Mandarin course uses before it teaches them, and those that it doesn't
// review. COURSE is a folder that has plan.txt and the texts that it names.
data Options {
  course: cli.File,
  dictionary: List<cli.File>,  // use this in place of COURSE/dictionary.txt
  max_gap: Size = 3,           // how many weeks in a row a taught word may go unused
  all: Bool,                   // show how every line is divided, even if its words are all known
  phrases: Bool,               // in place of the report, list the words that may only be phrases
}

Options is cli.Cli {
  course as "COURSE", dictionary as "-d --dictionary FILE", max_gap as "--max-gap WEEKS"
}

const exit_findings: u8 = 1
const exit_trouble: u8 = 2

type BadInput { message: Text }

// `name` is what messages call the file.
fn read_text(path: Path, name: Str) -> Text {
  text = io.read_text(path) catch e {
    advice = if e.reason is :not_utf8 { ". Save it as plain text, in UTF-8" } else { "" }
    fail BadInput { message: "{name}: {e.reason}{advice}" }
  }

  // Some spreadsheets end their lines with a lone CR, which would hide all but the first line.
  text.replace("\r\n", "\n").replace("\r", "\n")
}

fn path_in_course(folder: cli.File, name: Str) -> Path {
  folder.path().resolve_inside(name) catch _ {
    fail BadInput { message: "{name}: this isn't inside the course's folder" }
  }
}

fn read_in_course(folder: cli.File, name: Str) -> Text {
  read_text(path_in_course(folder, name), "{folder.text().trim_suffix("/")}/{name}")
}

fn is_same_text(folder: cli.File, name: Str, other: Str) -> Bool {
  (path, other_path) = (path_in_course(folder, name), path_in_course(folder, other))
  io.is_same_file(path, other_path) catch e { fail BadInput { message: "{e.unquoted()}" } }
}

fn warn(message: Str) {
  Log.line("untaught: warning: {system.unquoted_line(message)}")
}

fn in_plan(mistake: plan.Mistake) -> BadInput {
  place = mistake.line_number.map(number => ":{number}") else ""
  BadInput { message: "plan.txt{place}: {mistake.problem.message()}" }
}

fn read_plan(folder: cli.File) -> Plan {
  plan.parse(read_in_course(folder, "plan.txt")) catch plan.Mistake(mistake) {
    fail in_plan(mistake)
  }
}

// Without a dictionary, an untaught word made of taught ones would pass. So an empty one is
// refused, and lines that couldn't be used are pointed out.
fn read_dictionary(options: Options) -> Set<Text> {
  parsed = dictionary.parse(match options.dictionary.first() {
    some(file) => read_text(file.path(), file.text())
    none => read_in_course(options.course, "dictionary.txt")
  })

  if parsed.words.is_empty() {
    fail BadInput { message: "no line of the dictionary begins with a Chinese word" }
  }

  if parsed.skipped_line_numbers.first() is some(first) {
    lines = parsed.skipped_line_numbers.size.with_noun("line")
    warn(
      "skipped {lines} of the dictionary with no Chinese word at the start, first at line {first}"
    )
  }

  if parsed.partly_read_line_numbers.first() is some(first) {
    lines = parsed.partly_read_line_numbers.size.with_noun("line")
    warn("couldn't read all of the Chinese on {lines} of the dictionary, first at line {first}")
  }

  parsed.words
}

fn read_course(options: Options) -> Course {
  course_plan = read_plan(options.course)
  dictionary = read_dictionary(options)
  phrases = Phrases(course_plan, dictionary) catch mistake { fail in_plan(mistake) }
  var texts = List<LessonText>()
  for at, week in course_plan.weeks {
    for index, name in week.text_names {
      contents = read_in_course(options.course, name)
      if week.text_names[..index].any(earlier => is_same_text(options.course, name, earlier)) {
        continue
      }

      // Rich text, for one, spells Chinese in ASCII, and would seem to have nothing untaught.
      if not characters.has_chinese(contents) { warn("{name} has no Chinese characters") }
      texts.push(LessonText { week: at + 1, name, contents })
    }
  }

  Course(course_plan, dictionary, phrases, texts)
}

// A list can look just like a broken word, so these aren't findings.
fn warn_of_broken_words(loaded: Course) {
  for text in loaded.texts {
    for broken in loaded.broken_words(text) {
      place = text.place(broken.line_number)
      warn("{place}: {broken.word} may be broken across lines, and isn't known in week {text.week}")
    }
  }
}

// `Options.dictionary` is a list only so that a second one is noticed, and the help mustn't invite
// one. `reject_repeats` would refuse the other options' repeats too.
fn report_usage(stop: cli.Error) -> u8 {
  if stop.reason is not :help { return cli.report(stop) }

  for line in stop.help { Console.print("{line}".trim_suffix(" (can be repeated)")) }
  0
}

fn main() -> u8 {
  options = cli.read<Options>("untaught", prints_help: false) catch e { return report_usage(e) }
  if options.dictionary.size > 1 {
    return cli.report(cli.invalid("untaught", "--dictionary may be given only once"))
  }

  loaded = read_course(options) catch e {
    return io.report(exit_trouble, "untaught: {system.unquoted_line(e.message)}")
  }

  warn_of_broken_words(loaded)
  settings = report.Settings { max_gap: options.max_gap, shows_all_lines: options.all }
  checked = if options.phrases {
    suggestion.suggest_phrases(loaded)
  } else {
    report.check(loaded, settings)
  }

  io.write_stdout(checked.text) catch e {
    return io.report(exit_trouble, "untaught: the report is incomplete: {e}")
  }

  if checked.has_findings { exit_findings } else { 0 }
}
