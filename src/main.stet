// The command line. This is the only module that reads or prints.
import cli
import io
import system
import tasks
import ./changes
import ./coder { Encoding }
import ./composer
import ./explain
import ./history { History }
import ./precise
import ./promises
import ./reports
import ./reviser
import ./rounded { Allowance }
import ./sheet { Metres, Sheet }
import ./show { Number, Rules, Show }
import ./typing

// Compresses dancers' floor marks into a code that's short enough to send as a text message.
data Options { command: Command }

type Command =
  | encode(sheet: cli.FileOrDash, Encode)  // turn a CSV of formation,dancer,x,y into a code
  // turn CODE + REVISION + ..., here or on standard input, into marks
  | decode(code: List<Text>, Decode)
  // list the groups in a code and its revisions, and the bits that each takes
  | explain(code: List<Text>)

data Encode {
  tolerance: Margin = 0.1,  // how far a mark may move
  spacing: Margin = 0.5,    // how close two dancers may be brought
  exact: List<Dancers>,     // give these dancers their marks to the nearest millimetre, as in 17,88
  blocks: Bool,             // print the code in blocks of five, to be read out or typed
  from: cli.File?,          // print a revision of what this file has: CODE + REVISION + ...
}

data Decode {
  dancer: Number?,  // print only this dancer's marks
  changes: Bool,    // print only the marks that the last revision changed
}

type Margin = Metres where 0 <= it <= 1000, "must be from 0 to 1000 metres"

type Dancers { numbers: List<Number> }

Dancers is Shown {
  fn text(self) -> Text { @numbers.map(number => "{number}").join(",") }
}

Dancers is FromText {
  misfit = "must be dancers' numbers joined by commas, as in 17,88"

  fn read(text: Str) -> Dancers? {
    var numbers = List<Number>()
    for digits in text.split(',') { numbers.push(try Number.of(try digits.parse_digits(10))) }
    Dancers { numbers }
  }
}

Options is cli.Cli { command as "COMMAND" }

Encode is cli.Cli {
  tolerance as "--tolerance METRES",
  spacing as "--spacing METRES",
  exact as "--exact DANCERS",
  from as "--from FILE"
}

Decode is cli.Cli { dancer as "--dancer NUMBER" }

fn Encode.rules(self) -> Rules {
  claim result.tolerance == @tolerance.units and result.spacing == @spacing.units
  claim every number: Number {
    result.named.has(number) == any dancers in @exact { dancers.numbers.has(number) }
  }

  named = Set.of(@exact.flat_map(dancers => dancers.numbers))
  Rules { tolerance: @tolerance.units, spacing: @spacing.units, named }
}

type Refusal = not_utf8 | no_such_dancer(Number) | not_in_sheet(Number) | no_revision

Refusal is Shown {
  fn text(self) -> Text {
    match self {
      :not_utf8 => "the input isn't UTF-8 text"
      :no_such_dancer(number) => "this code has no dancer {number}"
      :not_in_sheet(number) => "the sheet has no dancer {number}"
      :no_revision => "this code has no revision after it, so there are no changes to show"
    }
  }
}

fn read_text(path: Path?) -> Text {
  io.reader_or_stdin(path).read_all().into_text() else fail Refusal.not_utf8
}

// A byte that isn't UTF-8 is damage like any other, so it's left for the part that has it to
// refuse.
fn read_parts(path: Path?) -> Text { io.reader_or_stdin(path).read_all().utf8_lossy() }

fn read_code(words: [Text]) -> Text {
  if words.is_empty() { read_parts(none) } else { words.join(" ") }
}

// Refuses the lowest named number that isn't in the cast.
fn check_named(rules: Rules, cast: [Number]) {
  proved require show.ascends(cast)
  claim succeeds == every number in rules.named { cast.has(number) }

  if show.missing_from(cast, rules.named.keys()).min() is some(number) {
    fail Refusal.not_in_sheet(number)
  }
}

// The sheet is valid, and has everyone who's named.
spec fn can_encode(rules: Rules, rows: [sheet.Row]) -> Bool {
  sheet.is_complete(rows) and every number in rules.named {
    any row in rows { row.dancer == number }
  }
}

fn run_encode(file: cli.FileOrDash, options: Encode) {
  spec asked = options.rules()

  // The very text that's printed expands into rows that keep the rules for the sheet's rows.
  claim before print_code(printed) {
    any read_text(_) returned source {
      promises.keeps_rows(asked, sheet.read_rows(source).0, sheet.rows_of(coder.decode(printed)))
    }
  }

  // A code that would let a slip through is never passed off as one that the search found.
  claim after print_code(printed) returned _ {
    promises.catches_slips(printed) or report_giving_up called
  }

  // Every valid sheet gets a code, whatever the search does.
  claim after read_text(_) returned source {
    if sheet.read_rows(source) returns rows and can_encode(asked, rows.0) { print_code called }
  }

  claim if succeeds { print_code.calls.size == 1 and print_code returned _ }

  csv = read_text(file.path())
  Sheet { routine: intended, is_rounded, .. } = sheet.parse(csv)
  allowance = Allowance { rules: options.rules(), is_rounded }
  check_named(allowance.rules, intended.dancers)
  proposed = attempt(search_time(intended), () => composer.propose(intended, allowance))
  Encoding { code, gave_up } = coder.encode(intended, allowance, proposed)
  spec unblocked = code
  text = if options.blocks { typing.in_blocks(code) } else { code }
  proof promises.only_the_symbols_matter(unblocked, text)
  proof promises.a_kept_show_keeps_its_rows(
    allowance,
    sheet.read_rows(csv).0,
    intended,
    coder.decode(text),
  )
  proof promises.a_safe_code_catches_slips(text)
  print_code(text)
  if gave_up { report_giving_up() }
  io.print_error(reports.for_code(intended, text))
}

// The dancers' marks keep the rules for the sheet's rows. `source` is the sheet's text, and `sent`
// is the code and the revisions that they hold.
spec fn is_up_to_date(rules: Rules, source: Str, sent: Str) -> Bool {
  sheet.read_rows(source) returns written
    and history.follow(sent) returns held
    and promises.keeps_rows(rules, written.0, sheet.rows_of(held.latest))
}

// The printed text turns what the dancers hold into rows that keep the rules for the sheet's rows,
// and moves nobody who could have stayed.
spec fn brings_up_to_date(rules: Rules, source: Str, sent: Str, printed: Str) -> Bool {
  sheet.read_rows(source) returns written
    and history.follow(sent) returns held
    and coder.decode_revision(held.latest, printed) returns revised
    and promises.revises_rows(rules, written.0, sheet.rows_of(held.latest), sheet.rows_of(revised))
}

fn run_revise(file: cli.FileOrDash, sent_file: cli.File, options: Encode) {
  spec asked = options.rules()

  // A revision is printed only if one is needed, and that very text does the job.
  claim before print_code(printed) {
    any read_text(_) returned source {
      any read_parts(_) returned sent {
        not is_up_to_date(asked, source, sent) and brings_up_to_date(asked, source, sent, printed)
      }
    }
  }

  // It says that nothing changed only if none is needed.
  claim before report_no_change() {
    any read_text(_) returned source {
      any read_parts(_) returned sent { is_up_to_date(asked, source, sent) }
    }
  }

  // Every valid sheet can be sent as a revision of any good code, whatever the search does.
  claim after read_text(_) returned source {
    if sheet.read_rows(source) returns rows and can_encode(asked, rows.0) { read_parts called }
  }

  claim after read_parts(_) returned sent {
    if history.follow(sent) returns _ { print_code called or report_no_change called }
  }

  claim if succeeds { print_code.calls.size + report_no_change.calls.size == 1 }

  // Every revision is reported, for the very shows that the dancers hold before and after it.
  claim after print_code(_) returned _ { report_revision called }
  claim before report_revision(earlier, later, printed) {
    print_code(printed) called and any read_parts(_) returned sent {
      earlier == history.follow(sent).latest and later == coder.decode_revision(earlier, printed)
    }
  }

  csv = read_text(file.path())
  written = sheet.parse(csv)
  rules = options.rules()
  check_named(rules, written.routine.dancers)
  History { latest: held, .. } = history.follow(read_parts(sent_file.path()))
  spec rows = sheet.read_rows(csv).0
  if precise.accept(rules, written, held) {
    proof promises.precise_marks_keep_their_rows(rules, rows, written, held)
    return report_no_change()
  }

  proposed = attempt(search_time(written.routine), () => reviser.propose(written, rules, held))
  Encoding { code, gave_up } = coder.encode_revision(written, rules, held, proposed)
  text = if options.blocks { typing.in_blocks(code) } else { code }
  revised = coder.decode_revision(held, text)
  proof promises.a_fair_revision_revises_its_rows(rules, rows, written, held, revised)
  prove if promises.keeps_rows(rules, rows, sheet.rows_of(held)) { false } by {
    promises.rows_that_keep_the_rules_pass(rules, rows, written, held)
  }

  print_code(text)
  if gave_up { report_giving_up() }
  report_revision(held, revised, text)
}

fn report_revision(held: Show, revised: Show, text: Str) {
  proved require show.is_valid(held), show.is_valid(revised)

  // It names every dancer and formation that's dropped.
  spec lost_dancers = show.missing_from(revised.dancers, held.dancers)
  spec lost_formations = show.missing_from(revised.formations, held.formations)
  claim lost_dancers.is_empty()
    or io.print_error("dancers dropped: {reports.runs_of(lost_dancers)}") called
  claim lost_formations.is_empty()
    or io.print_error("formations dropped: {reports.runs_of(lost_formations)}") called

  io.print_error(reports.for_revision(held, revised, text))
  report_if_any(reports.dropped("dancers", held.dancers, revised.dancers))
  report_if_any(reports.dropped("formations", held.formations, revised.formations))
}

fn report_if_any(line: Text?) {
  if line is some(text) { io.print_error(text) }
}

fn report_no_change() { io.print_error(reports.no_change) }

fn report_giving_up() { io.print_error(reports.giving_up) }

// This is processor time. The exact code is far longer than a found one, so the limit is generous:
// a patterned show of 5,000 dancers takes about 2.5 ms for each mark.
fn search_time(intended: Show) -> Duration {
  60s + 20ms * (intended.dancers.size * intended.formations.size)
}

// Returns none if the search panics, or runs out of time or memory.
fn attempt(time_limit: Duration, search: concurrent fn() -> Text) -> Text? {
  limits = tasks.Limits { cpu: :total(time_limit) }
  tasks.isolated(limits: limits, search) catch tasks.StopReport(_) { return none }
}

fn print_code(code: Str) {
  claim if succeeds { io.printed() == "{code}\n".bytes }

  io.write_stdout("{code}\n")
}

fn run_decode(words: [Text], only: Number?) {
  // It prints the code's own marks, under their own numbers, and nothing for a code that's refused.
  claim before io.write_stdout(output) {
    any read_code(given) returned code {
      given == words and output == sheet.listing(sheet.rows_of(history.follow(code).latest), only)
    }
  }

  // Nobody who's in a good code is turned away.
  claim after read_code(_) returned code {
    if history.follow(code) returns held
        and (if only is some(number) { held.latest.dancers.has(number) }) {
      io.write_stdout called
    }
  }

  claim if succeeds {
    io.write_stdout.calls.size == 1 and io.write_stdout returned _
  }

  History { latest: routine, .. } = history.follow(read_code(words))
  if only is some(number) and not routine.dancers.has(number) {
    fail Refusal.no_such_dancer(number)
  }

  io.write_stdout(sheet.format(routine, only))
}

fn run_changes(words: [Text], only: Number?) {
  // It prints every mark that the last revision changed and no other, or nothing if it refuses.
  claim before io.write_stdout(output) {
    any read_code(given) returned code {
      given == words
        and history.follow(code).previous is some(previous)
        and output == changes.listing(changes.between(previous, history.follow(code).latest), only)
    }
  }

  // Nobody who's in the show just before or after that revision is turned away.
  claim after read_code(_) returned code {
    if history.follow(code) returns held
        and held.previous is some(previous)
        and (if only is some(number) {
          previous.dancers.has(number) or held.latest.dancers.has(number)
        }) {
      io.write_stdout called
    }
  }

  claim if succeeds {
    io.write_stdout.calls.size == 1 and io.write_stdout returned _
  }

  held = history.follow(read_code(words))
  previous = held.previous else fail Refusal.no_revision
  if only is some(number)
      and not previous.dancers.has(number)
      and not held.latest.dancers.has(number) {
    fail Refusal.no_such_dancer(number)
  }

  io.write_stdout(changes.format(changes.between(previous, held.latest), only))
}

fn run_explain(words: [Text]) {
  io.write_stdout(explain.report(history.follow(read_code(words))))
}

fn run(command: Command) {
  match command {
    :encode(file, options) if options.from is some(sent_file) =>
      run_revise(file, sent_file, options)
    :encode(file, options) => run_encode(file, options)
    :decode(words, options) if options.changes => run_changes(words, options.dancer)
    :decode(words, options) => run_decode(words, options.dancer)
    :explain(words) => run_explain(words)
  }
}

fn report(exit_code: u8, message: Str) -> u8 {
  io.report(exit_code, "dancecode: {system.unquoted_line(message)}")
}

fn main() -> u8 {
  options = cli.read<Options>("dancecode") catch e { return cli.report(e) }
  run(options.command) catch e {
    return report(if e is io.Error(_) { 2 } else { 1 }, "{e}")
  }

  0
}
