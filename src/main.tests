// These tests run the real main on a simulated machine.
import random
import sim
import server/scenarios { CommandResult, run_command }
import ./revision
import ./show { Mark }
import ./staging { crowd, jittered, mirrored, row }

const duet = "formation,dancer,x,y\n1,7,0,0\n1,12,1.53,-2\n2,7,3,0.5\n2,12,-4,1\n"
const rounded_duet = "formation,dancer,x,y\n1,7,0,0\n1,12,1.5,-2\n2,7,3,0.5\n2,12,-4,1\n"

fn with_tool(scene: fn()) {
  scenarios.run(main, autostart: false, files: [("duet.csv", duet)], scene)
}

fn refusal(exit_code: u8, message: Str) -> CommandResult {
  CommandResult { exit_code, stderr: "dancecode: {message}\n" }
}

test "a sheet becomes a code, and the code becomes everyone's marks or one dancer's"
    with scenarios {
  with_tool(() => {
    encoded = run_command("encode duet.csv")
    code = encoded.stdout.trim()
    expect encoded.stderr == "2 dancers in 2 formations: {code.size} characters, 1 text message\n"
    expect run_command("encode -", input: duet) == encoded
    expect run_command("decode {code}") == CommandResult { stdout: rounded_duet }
    expect run_command("decode", input: encoded.stdout) == CommandResult { stdout: rounded_duet }
    expect run_command("decode --dancer 12 {code}").stdout
      == "formation,dancer,x,y\n1,12,1.5,-2\n2,12,-4,1\n"
    expect run_command("decode --dancer 8 {code}") == refusal(1, "this code has no dancer 8")
  })
}

test "a code in blocks can be typed without quotes" with scenarios {
  with_tool(() => {
    code = run_command("encode duet.csv --blocks --tolerance 0").stdout.trim()
    expect code[5] == ' '
    expect run_command("decode {code.lower_ascii()}").stdout == duet
  })
}

test "the spacing is the one that was asked for" with scenarios {
  with_tool(() => {
    // The pair starts 2.518 apart, and the usual rounding leaves them 2.5 apart.
    code = run_command("encode duet.csv --spacing 2.51").stdout
    expect run_command("decode", input: code).stdout.contains("1,12,1.6,-2\n")
  })
}

fn encode_rows(rows: Str, options: Str = "") -> CommandResult {
  run_command("encode - {options}", input: "formation,dancer,x,y\n{rows}")
}

// Returns the marks that a sheet's code expands into.
fn round_trip(rows: Str, options: Str = "") -> List<Cue> {
  printed_cues(run_command("decode", input: encode_rows(rows, options).stdout).stdout)
}

test "a pair that has its spacing by less than a millimetre keeps it" with scenarios {
  with_tool(() => {
    // They're 500.07 apart, but their nearest whole millimetres are only 499.92 apart.
    given = round_trip("1,1,-0.04,-0.04\n1,2,0.3134,0.3138\n")
    expect squared_gap(given[0], given[1]) >= 500 * 500
  })
}

test "a row isn't moved even a fraction of a millimetre past the tolerance" with scenarios {
  with_tool(() => {
    given = round_trip(List.filled_by(5, at => "1,{at},{at},0.1004\n").join(""))
    expect given.size == 5 and given.all(cue => 0 < cue.mark.y <= 200)
  })
}

test "a pair that's just under the spacing isn't pushed together" with scenarios {
  with_tool(() => {
    // The first two are 499.93 apart.
    given = round_trip("1,1,0,0\n1,2,0.483,0.129\n1,3,0.966,0.259\n")
    expect F64(squared_gap(given[0], given[1])).sqrt() >= 489.93
    expect squared_gap(given[1], given[2]) >= 500 * 500
  })
}

test "partners aren't sent to the same mark" with scenarios {
  with_tool(() => {
    given = round_trip("1,1,1.04,2\n1,2,0.96,2\n")
    expect squared_gap(given[0], given[1]) >= 70 * 70
  })
}

// Each of these sheets has a shortest code in which one slip gets past `decode`.
test "a character that's left out or added is refused" with scenarios {
  (rows, options, shortest) = each(
    ("1,1,-4.2,-0.6\n1,2,-1.3,-4.8\n1,3,3.8,5.5\n", "", "JY3GG96NX569DF9N70FZ2M"),
    ("1,1,-0.099,-0.9\n1,2,3,2.3\n", "--tolerance 0", "HY3GY42Q3GV0EHVHT007AQD"),
    ("1,1,-0.099,2.1\n1,2,-3.6,0.7\n", "--tolerance 0 --blocks", "HY3GY42Q3XCG22M77EYP7ZX"),
    (gappy_row(), "", "S55351S154GTGYHA5RE42H4EQE5"),
  )

  with_tool(() => {
    encoded = encode_rows(rows, options)
    printed = encoded.stdout.trim()
    code = printed.replace(" ", "")
    expect staging.accepted_slips(shortest).size > 0
    expect staging.accepted_slips(code) == []
    expect code.size <= shortest.size + 2
    expect encoded.stderr.lines().size == 1
      and encoded.stderr.ends_with(": {printed.size} characters, 1 text message\n")
    expect run_command("decode {code}") == run_command("decode {shortest}")
  })
}

// The slip in this one's code is among the dancers' numbers, and turns 97 into 93.
fn gappy_row() -> Text {
  numbers = [8, 9, 34, 48, 57, 59, 72, 87, 92, 97]
  List.filled_by(numbers.size, at => "1,{numbers[at]},{at},0\n").join("")
}

// Twenty dancers in three formations with no pattern, and their shortest code.
const scattered_rows = """
  1,1,3.3,-3.9 1,2,1,-6.6 1,3,-4.3,-5.9 1,4,-4.6,6.5 1,5,9.1,7.2 1,6,-0.8,8.1
  1,7,2.5,1.7 1,8,4.8,-8.3 1,9,-8.3,0 1,10,1.2,2.4 1,11,4.9,-0.1 1,12,-5.2,-7.2
  1,13,-9.5,-5.8 1,14,4.5,-0.3 1,15,3.9,-9.2 1,16,-1.6,3.6 1,17,-7.6,7.9 1,18,4.6,0.6
  1,19,-8.5,2.8 1,20,1.5,-6.8 2,1,9.6,-3.2 2,2,-0.9,8.1 2,3,4.1,-3.7 2,4,7.6,-9.5
  2,5,6.3,-2.1 2,6,-3.2,-8 2,7,8.8,-4.1 2,8,-0.3,1.5 2,9,-7.9,5.5 2,10,5.4,-5.7
  2,11,3.9,-5.4 2,12,9.5,-0.6 2,13,-2.5,7.9 2,14,-0.9,2.7 2,15,-7.3,3.7 2,16,-4,-1.9
  2,17,9,7.4 2,18,8.5,-2.4 2,19,1.4,7.3 2,20,-5.6,1.4 3,1,1.7,1.1 3,2,8.8,-9.9
  3,3,-7.4,8.6 3,4,-6.5,-4.8 3,5,5,2.4 3,6,5.9,3.5 3,7,2.9,6 3,8,8.5,5.1
  3,9,-9.1,-4.2 3,10,8.4,-2.5 3,11,5,1 3,12,6.2,4.4 3,13,-6.3,9.2 3,14,-4.5,-4
  3,15,-7.2,7.2 3,16,5.4,-1.6 3,17,-9.7,-8.7 3,18,4.5,-0.9 3,19,-5.9,-3 3,20,-4.8,-0.7
  """

const scattered_code = "8ZJW4BYQTRPQ6HHZYEBVN0SC6NAR1MEBJGKT8APEYXVBAD47QZDZXZ2DERTPJH2NC0TBYV9JH"
  + "G25QBQZZ3CHTYYBZQK01NE6ZSPHGCKZKX5D5XZBR7ZZQ80JGYVBVSACMTHZE9TECZ27YYY0H4"
  + "0QSQ3ZJX0V7HC9Z0DYYSWN2D1KQ81N2CRS0NZXE07SCXVRVFXCWRNBEFZXVXE9HJD8B702GHB"

test "a character that's added to a code of two text messages is refused" with scenarios {
  sheet_text = "formation,dancer,x,y\n{scattered_rows.replace(" ", "\n")}\n"
  with_tool(() => {
    expect staging.accepted_slips(scattered_code) == [scattered_code.replace("Z0DYY", "Z0DHYY")]
    expect run_command("decode {scattered_code}") == CommandResult { stdout: sheet_text }

    encoded = run_command("encode -", input: sheet_text)
    code = encoded.stdout.trim()
    expect staging.accepted_slips(code) == []
    expect encoded.stderr == "20 dancers in 3 formations: {code.size} characters, 2 text messages\n"
    expect run_command("decode {code}") == CommandResult { stdout: sheet_text }
  })
}

test "a sheet with no pair under the spacing gets the code that it always has" with scenarios {
  with_tool(() => {
    expect encode_rows("1,1,1.04,2\n1,2,0.96,2\n", "--spacing 0").stdout == "HY3G1198J822HB\n"
    rows = "1,1,0,0\n1,2,1,0\n1,3,2,0\n1,4,3,0\n2,1,0,2\n2,2,1,2\n2,3,2,2\n2,4,3,2\n"
    expect encode_rows(rows).stdout == "KY7H0V4083DP8JEFSWJ\n"
  })
}

test "a code that encode would no longer print still gives its marks" with scenarios {
  with_tool(() => {
    expect run_command("decode JY3GGG78520V40HJGX").stdout
      == "formation,dancer,x,y\n1,1,0,0\n1,2,0.4,0.1\n1,3,1,0.3\n"
    expect run_command("decode JY3GG96NX569DF9N70FZ2M").stdout
      == "formation,dancer,x,y\n1,1,-4.2,-0.6\n1,2,-1.3,-4.8\n1,3,3.8,5.5\n"
    expect run_command("decode JY3GG96NX69DF9N70FZ2M")
      == refusal(1, "the code is mistyped or incomplete")
  })
}

test "bad input exits with 1, and a bad command line or file with 2" with scenarios {
  with_tool(() => {
    expect run_command("decode ABCDEFGH") == refusal(1, "the code is mistyped or incomplete")
    expect run_command("encode -", input: "{duet}3,7,0,0\n")
      == refusal(1, "dancer 12 has no mark in formation 3")
    expect run_command("encode -", input: [0xFF]) == refusal(1, "the input isn't UTF-8 text")
    expect run_command("encode -", input: "{duet}3,7\n").exit_code == 1
    expect run_command("encode x") == refusal(2, "\"x\": no such file or folder")
    expect run_command("encode duet.csv --tolerance -1").exit_code == 2
    expect run_command("encode duet.csv --spacing 1001").exit_code == 2
  })
}

const finale: [u8] = embed "../examples/finale.csv"

test "the example is explained as it was drawn" with scenarios {
  with_tool(() => {
    code = run_command("encode -", input: finale).stdout
    expect run_command("explain", input: code).stdout == """
      formation 1
          34 bits  1-8: row from (-3.5, 0) to (3.5, 0)
          26 bits  9-24: copy of 1-16, moved by (0, 1.5)
      formation 2
          34 bits  1-15: arc of radius 5 about (0, 0), from 0° through 180°
          41 bits  16-23: copy of 1-8 in formation 1, scaled by 1.2, moved by (0, -2)
          22 bits  24: stragglers
      formation 3
         204 bits  1-12: stragglers
          20 bits  13-24: mirror of 1-12
      formation 4
          28 bits  1-24: copy of formation 3, turned 30°, moved by (0, 2)

      """
    expect run_command("explain {code[1..]}") == refusal(1, "the code is mistyped or incomplete")
  })
}

// A row of a sheet, as these tests write and read it without the program's help.
data Cue { formation: Int, dancer: Int, mark: Mark }

// Writes the rows and the columns in any order, among others that don't count.
fn untidy_sheet(cues: [Cue], seed: Int) -> Text {
  var rng = random.new(seed), order: List<Int> = [0, 1, 2, 3, 4]
  rng.shuffle(edit order)
  var rows: List<List<Text>> = cues.map(cue => [
    "{cue.formation}",
    " {cue.dancer}",
    "{cue.mark.x}e-3",
    (F64(cue.mark.y) / 1000.0).to_fixed(5),
    `"1,2"`,
  ])
  rows.push(["", "", "", "", ""])
  rng.shuffle(edit rows)
  rows.insert(0, ["Formation", "dancer", "x", " Y", "note"])
  rows.map(cells => order.map(at => cells[at]).join(",")).join("\r\n")
}

fn printed_cues(output: Str) -> List<Cue> {
  output.lines()[1..].map(line => {
    cells = line.split(',').map(cell => cell.to_float() else panic("a cell is a number"))
    numbers = cells[..2].map(cell => cell.to_int() else panic("a number is whole"))
    Cue {
      formation: numbers[0],
      dancer: numbers[1],
      mark: staging.mark_at(cells[2] * 1000.0, cells[3] * 1000.0),
    }
  })
}

fn squared_gap(a: Cue, b: Cue) -> Int {
  (a.mark.x - b.mark.x).pow(2) + (a.mark.y - b.mark.y).pow(2)
}

test "each row of an untidy sheet reaches its own dancer" (
  seed: Int,
  tolerance: u8,
  first_number: u16,
  in_blocks: Bool,
) with scenarios {
  side = row(4, (300, 0), (400, 310)) + crowd(1, 1500, seed)
  formations = [jittered(side + mirrored(side), 20, seed), crowd(10, 1000, seed)]
  var cues = List<Cue>()
  for f, marks in formations {
    for d, mark in marks {
      cues.push(Cue { formation: 9 + 91 * f, dancer: first_number + d * d, mark })
    }
  }

  with_tool(() => {
    options = "--tolerance 0.{Int(tolerance).zero_pad(3)}{if in_blocks { " --blocks" } else { "" }}"
    code = run_command("encode - {options}", input: untidy_sheet(cues, seed)).stdout
    given = printed_cues(run_command("decode", input: code).stdout)
    expect given.map(cue => (cue.formation, cue.dancer))
      == cues.map(cue => (cue.formation, cue.dancer))
    for a, cue in cues {
      expect squared_gap(cue, given[a]) <= Int(tolerance).pow(2)
      for b in a - a % 10..a {
        if squared_gap(cue, cues[b]) >= 500 * 500 {
          expect squared_gap(given[a], given[b]) >= 500 * 500
        }
      }
    }

    for cue in cues[..10] {
      own = run_command("decode --dancer {cue.dancer}", input: code).stdout
      expect printed_cues(own) == given.filter(other => other.dancer == cue.dancer)
    }
  })
}

// A mark in micrometres, which is finer than a code can be.
data Spot { x: Int, y: Int }

fn Spot.squared_gap(self, other: Spot) -> Int { (@x - other.x).pow(2) + (@y - other.y).pow(2) }

fn Spot.crowds(self, other: Spot) -> Bool { @squared_gap(other) < 500_000 * 500_000 }

fn Spot.is_rounding_of(self, other: Spot) -> Bool {
  (@x - other.x).abs() <= 500 and (@y - other.y).abs() <= 500
}

// Returns marks that are all within a millimetre of breaking a rule: a straight or bent chain whose
// neighbors are about the spacing apart, and a row that's about the tolerance from a round number.
fn borderline_spots(tolerance: Int, seed: Int) -> List<Spot> {
  var rng = random.new(seed), spots: List<Spot> = [Spot { x: rng.below(999_999), y: 3_000_000 }]
  (heading, bend) = (rng.float() * 6.0, F64(rng.below(3)) * 0.3)
  for at in 0..5 {
    (step, angle) = (F64(rng.between(499_500, 501_000)), heading + F64(at) * bend)
    offset = staging.mark_at(step * angle.cos(), step * angle.sin())
    spots.push(Spot { x: spots[at].x + offset.x, y: spots[at].y + offset.y })
  }

  spots + List.filled_by(5, at => Spot { x: at * 1_000_000, y: tolerance + rng.between(-499, 499) })
}

test "the rules hold for the marks as they're written, however many decimals they have" (
  seed: Int,
  millimetres: u8,
) with scenarios {
  tolerance = Int(millimetres) * 1000
  meant = borderline_spots(tolerance, seed)
  rows = List.filled_by(meant.size, at => "1,{at},{meant[at].x}e-6,{meant[at].y}e-6\n").join("")
  with_tool(() => {
    given = round_trip(rows, "--tolerance {millimetres}e-3")
      .map(cue => Spot { x: cue.mark.x * 1000, y: cue.mark.y * 1000 })
    expect given.size == meant.size
    for a, spot in given {
      if tolerance == 0 {
        expect spot.is_rounding_of(meant[a])
      } else {
        expect spot.squared_gap(meant[a]) <= tolerance * tolerance
      }

      for b in 0..a {
        if spot.crowds(given[b]) and not meant[a].crowds(meant[b]) {
          expect spot.is_rounding_of(meant[a]) and given[b].is_rounding_of(meant[b])
        }
      }
    }
  })
}

fn Spot.gap(self, other: Spot) -> F64 { F64(@squared_gap(other)).sqrt() }

// Returns a row or an arc, a partner for each of its dancers, and a huddle. Any of them may be too
// close for the spacing.
fn close_spots(seed: Int) -> List<Spot> {
  var rng = random.new(seed)
  (step, hold) = (rng.between(0, 700_000), rng.between(0, 520_000))
  figure = if rng.below(2) == 0 {
    staging.turned(row(4, (0, 0), (step / 4, 0)), rng.float() * 360.0)
  } else {
    staging.arc(4, F64(step / 2), rng.float() * 360.0, 30.0)
  }

  // A Mark can't reach as far as these do in micrometres, so the figure is drawn at a quarter size.
  spots = figure.map(mark => Spot { x: 4 * mark.x + 1_234_567, y: 4 * mark.y })
  spots
    + spots.map(spot => Spot { x: spot.x + hold, y: spot.y + hold / 3 })
    + crowd(4, 200_000, seed).map(mark => Spot { x: mark.x, y: mark.y })
}

test "no pair that's under the spacing gets more than 0.01 m closer" (
  seed: Int,
  tolerance: u8,
  is_whole: Bool,
) with scenarios {
  unit = if is_whole { 1000 } else { 1 }
  first = close_spots(seed).map(spot => Spot { x: spot.x / unit * unit, y: spot.y / unit * unit })

  // The second formation is nearly a copy, but has everyone a little further apart.
  second = first.map(spot => Spot { x: spot.y + spot.y / 40 / unit * unit, y: spot.x })
  meant = first + second
  rows = List.filled_by(meant.size, at => "{at / 12},{at % 12},{meant[at].x}e-6,{meant[at].y}e-6\n")
  with_tool(() => {
    encoded = encode_rows(rows.join(""), "--tolerance {tolerance}e-3")
    expect not encoded.stderr.contains("gave up")
    given = printed_cues(run_command("decode", input: encoded.stdout).stdout)
      .map(cue => Spot { x: cue.mark.x * 1000, y: cue.mark.y * 1000 })
    expect given.size == meant.size
    for a in 0..meant.size {
      for b in a - a % 12..a {
        if meant[a].crowds(meant[b]) {
          expect given[a].gap(given[b]) >= meant[a].gap(meant[b]) - 10_000.0
        }
      }
    }
  })
}

// Two rows of four, a metre apart.
const quartet = "KY7H0V4083DP8JEFSWJ"

test "a later part that's a whole code, or empty, or not even text, is refused" with scenarios {
  command = each("decode", "explain")
  with_tool(() => {
    expect run_command("{command} {quartet} + HY3G1198J822HB")
      == refusal(1, "part 2 is a whole code, and not a revision")
    expect run_command(command, input: "{quartet}+\n")
      == refusal(1, "part 2 is mistyped or incomplete")
    expect run_command(command, input: concat([quartet, "+", [0xFF]]))
      == refusal(1, "part 2 is mistyped or incomplete: a code never has the character \u{fffd}")
  })
}

const quartet_rows = "1,1,0,0\n1,2,1,0\n1,3,2,0\n1,4,3,0\n2,1,0,2\n2,2,1,2\n2,3,2,2\n2,4,3,2\n"

fn revise(sent: Str, rows: Str, options: Str = "") -> CommandResult {
  scenarios.write_file("sent.txt", "{sent}\n")
  encode_rows(rows, "--from sent.txt {options}")
}

test "there's no revision if the sent marks already keep every rule" with scenarios {
  rows = quartet_rows.replace("1,2,1,0", each("1,2,1.06,0.08", "1,2,1.0999999,0"))
  with_tool(() => {
    expect revise(quartet, rows) == CommandResult { stderr: "no marks changed\n" }
    expect revise(quartet, rows, "--tolerance 0.05").stderr.starts_with("1 mark changed")
  })
}

test "a mark that's just out of tolerance is the only one to change" with scenarios {
  with_tool(() => {
    revised = revise(
      "ky7h0 v4083 dp8je fswj",
      quartet_rows.replace("1,2,1,0", "1,2,1.101,0"),
      each("", "--blocks"),
    )
    text = revised.stdout.trim()
    expect revised.stderr == "1 mark changed for 1 dancer: {text.size} characters, 1 text message\n"
    expect run_command("decode {quartet}+{text} --changes").stdout
      == "{changes_header}1,2,1.1,0,1,0\n"
  })
}

test "a revision may drop a dancer and add a formation" with scenarios {
  rows = "1,1,0,0\n1,2,1,0\n1,3,2,0\n2,1,0,2\n2,2,1,2\n2,3,2,2\n3,1,0,4\n3,2,1,4\n3,3,2,4\n"
  with_tool(() => {
    revised = revise(quartet, rows)
    expect revised.stderr.starts_with("5 marks changed for 4 dancers: ")
    parts = "{quartet} + {revised.stdout.trim()}"
    expect run_command("decode {parts}").stdout == "formation,dancer,x,y\n{rows}"
    expect run_command("decode {parts} --changes --dancer 4").stdout
      == "{changes_header}1,4,,,3,0\n2,4,,,3,2\n"

    // The changes are the last revision's alone.
    later = "{parts} + {revise(parts, rows.replace("3,3,2,4", "3,3,5,4")).stdout.trim()}"
    expect run_command("decode {later} --changes").stdout == "{changes_header}3,3,5,4,2,4\n"
    expect run_command("decode {later} --changes --dancer 4").exit_code == 1
  })
}

test "a revision says which dancers and formations it drops, after its report" with scenarios {
  (rows, changed, dropped) = each(
    ("1,1,0,0\n1,2,1,0\n1,3,2,0\n1,4,3,0\n", "4 marks changed for 4", "formations dropped: 2\n"),
    ("1,2,1,0\n2,2,1,2\n", "6 marks changed for 3", "dancers dropped: 1 3-4\n"),
    ("2,2,1,2\n", "7 marks changed for 4", "dancers dropped: 1 3-4\nformations dropped: 1\n"),
  )

  with_tool(() => {
    revised = revise(quartet, rows)
    text = revised.stdout.trim()
    expect revised.exit_code == 0
    expect revised.stderr == "{changed} dancers: {text.size} characters, 1 text message\n{dropped}"
    expect run_command("decode {quartet}+{text}").stdout == "formation,dancer,x,y\n{rows}"
  })
}

// Returns the numbers that a list such as "1 3-4" stands for.
fn numbers_in(runs: Str) -> List<Int> {
  runs.split(' ').list().flat_map(run => {
    ends = run.split('-').map(end => end.to_int() else panic("a run's ends are numbers"))
    List.filled_by(ends[ends.size - 1] - ends[0] + 1, at => ends[0] + at)
  })
}

test "whatever a revision drops is named, and nothing else is" (seed: Int) with scenarios {
  // Each show is its dancers' numbers and its formations'.
  var rng = random.new(seed)
  shows = List.filled_by(3, _ => List.filled_by(2, _ => {
    show.in_order(List.filled_by(rng.between(1, 12), _ => 999 * rng.below(2) + rng.below(4)))
  }))

  sheets = shows.map(numbers => {
    numbers[1].flat_map(f => numbers[0].map(d => "{f},{d},{d % 11},{f % 11}\n")).join("")
  })

  with_tool(() => {
    var parts = encode_rows(sheets[0]).stdout
    for at in 1..shows.size {
      revised = revise(parts, sheets[at])
      if not revised.stdout.is_empty() { parts.add("+{revised.stdout}") }
      var lines = revised.stderr.lines()[1..]
      for kind, title in ["dancers", "formations"] {
        dropped = shows[at - 1][kind].filter(number => not shows[at][kind].has(number))
        if dropped.is_empty() { continue }
        expect lines.first()?.strip_prefix("{title} dropped: ") is some(runs)
          and numbers_in(runs) == dropped
        lines = lines[1..]
      }

      expect revised.exit_code == 0 and lines.is_empty()
    }
  })
}

test "partners who were sent to the same mark are parted, and only one has to move" with scenarios {
  with_tool(() => {
    revised = revise("HY3G1198J822HB", "1,1,1.04,2\n1,2,0.96,2\n")
    expect revised.stderr.starts_with("1 mark changed")
      and revised.stderr.ends_with("1 text message\n")
    given = printed_cues(run_command("decode HY3G1198J822HB + {revised.stdout.trim()}").stdout)
    expect squared_gap(given[0], given[1]) >= 70 * 70
  })
}

test "a file that decode would refuse gets no revision" with scenarios {
  with_tool(() => {
    text = revise(quartet, "1,1,5,5\n").stdout
    expect revise("KY7H0V4083DP8JEFSWK", quartet_rows)
      == refusal(1, "the code is mistyped or incomplete")
    expect revise(text, quartet_rows)
      == refusal(1, "this is a revision, and needs the code in front of it")
    expect revise("{quartet}+{text}+{text}", quartet_rows) == refusal(
      1,
      "part 3 is for a different code: a revision may be missing, repeated or out of order",
    )
    expect run_command("encode duet.csv --from x") == refusal(2, "\"x\": no such file or folder")
  })
}

const changes_header = "formation,dancer,x,y,was_x,was_y\n"

test "the changes are the marks that were moved, dropped or added" with scenarios {
  rows = "1,0,-1,0\n1,1,0,0\n1,2,1,0.25\n1,3,2,0\n2,0,-1,2\n2,1,0,2\n2,2,1,2\n2,3,2,2\n"
  with_tool(() => {
    parts = "{quartet} + {revise(quartet, rows, "--tolerance 0").stdout.trim()}"
    expect run_command("decode {parts}").stdout == "formation,dancer,x,y\n{rows}"
    expect run_command("decode --changes", input: parts) == CommandResult {
      stdout: "{changes_header}1,0,-1,0,,\n1,2,1,0.25,1,0\n1,4,,,3,0\n2,0,-1,2,,\n2,4,,,3,2\n",
    }

    expect run_command("decode --changes --dancer 0 {parts}").stdout
      == "{changes_header}1,0,-1,0,,\n2,0,-1,2,,\n"
    expect run_command("decode --changes --dancer 4 {parts}").stdout
      == "{changes_header}1,4,,,3,0\n2,4,,,3,2\n"
    expect run_command("decode --changes --dancer 3 {parts}")
      == CommandResult { stdout: changes_header }
    expect run_command("decode --changes --dancer 5 {parts}")
      == refusal(1, "this code has no dancer 5")
    expect run_command("decode --dancer 4 {parts}") == refusal(1, "this code has no dancer 4")
  })
}

test "each revision's groups are explained under a heading, after the code's" with scenarios {
  sent = List.filled_by(3, seed => crowd(12, 9000, seed))
  code = staging.checked_code(sent, Rules { tolerance: 0, spacing: 500 })
  shifted = staging.moved(sent[0][..11], 1000, 0)
  revised = staging.show_of([
    shifted,
    mirrored(shifted),
    sent[2][..11],
    staging.turned(sent[1][..11], 90.0),
  ])
  with_tool(() => {
    first = revise(code, sheet.format(revised).lines()[1..].join("\n")).stdout.trim()
    held = history.follow("{code} + {first}").latest
    exact = typing.spell(revision.write_exact(held, coder.decode(quartet)))
    (of_code, of_revisions) =
      run_command("explain {code} + {first} + {exact}").stdout.cut_text("\n\n")
    expect "{of_code}\n" == run_command("explain {code}").stdout
    expect of_revisions == """
      revision 1
      dancers dropped: 12
      formations added: 4
      formation 1
          21 bits  1-11: copy of formation 1 as it was, moved by (1, 0)
      formation 2
          18 bits  1-11: mirror of formation 1
      formation 4
          25 bits  1-11: copy of formation 2 as it was, turned 90°

      revision 2
      dancers dropped: 5-11
      formations dropped: 3-4
      formation 1
          41 bits  1-4: stragglers
      formation 2
          41 bits  1-4: stragglers

      """
  })
}

const finale_code =
  "9ZKX0Y9VBW9S01CS1D82M3A7BT0QR6C482T89RHK7Y6CG" + "NS3THG7WX8TA1MPKCVQCKESZG57FAR8E880F290D0YF3B"

test "a new formation or dancer is explained by its place, and not as a copy" with scenarios {
  (sent, words) = each(
    ("00E0C9G70R7QKR0PWX69Z", "formations added: 5\nformation 5\n    23 bits  1-24: at (-20, 0)\n"),
    (
      "00Y0C9G760DRG3R3YG0FMG0F0FT0F0FT040Y7",
      """
        dancers added: 25
        formation 1
            23 bits  25: at (5.2, 0)
        formation 2
            21 bits  25: stragglers
        formation 3
            23 bits  25: at (5.2, 0)
        formation 4
            23 bits  25: at (5.2, 0)

        """,
    ),
  )

  with_tool(() => {
    of_code = run_command("explain {finale_code}").stdout
    expect run_command("explain {finale_code} + {sent}")
      == CommandResult { stdout: "{of_code}\nrevision 1\n{words}" }
  })
}

test "a new dancer who's in a copy with the others is explained by place" with scenarios {
  sent = crowd(12, 9000)
  code = staging.checked_code([sent], Rules { tolerance: 0, spacing: 500 })
  revised = staging.show_of([staging.moved(sent + [Mark { x: 0, y: 0 }], 1000, 0)])
  with_tool(() => {
    text = revise(code, sheet.format(revised).lines()[1..].join("\n")).stdout.trim()
    expect run_command("explain {code} + {text}").stdout
      .ends_with(" bits  1-12: copy of formation 1 as it was, moved by (1, 0); 13: at (1, 0)\n")
  })
}

test "a code alone has no changes to show" with scenarios {
  with_tool(() => {
    expect run_command("decode {quartet} --changes")
      == refusal(1, "this code has no revision after it, so there are no changes to show")
  })
}

// The quartet's code keeps every rule for these rows.
const loose_rows = "1,1,0.0004,-0.0003\n1,2,1.06,0.08\n1,3,2.03,0\n1,4,3,0\n"
  + "2,1,0,2\n2,2,0.9994,2\n2,3,2,2\n2,4,3,2\n"

test "a named dancer gets the nearest millimetre in every formation" with scenarios {
  with_tool(() => {
    encoded = encode_rows(loose_rows, each("--exact 2", "--exact 002,2 --blocks"))
    expect encoded.exit_code == 0 and encoded.stderr.starts_with("4 dancers in 2 formations:")
    expect run_command("decode --dancer 2", input: encoded.stdout).stdout
      == "formation,dancer,x,y\n1,2,1.06,0.08\n2,2,0.999,2\n"
  })
}

test "dancers are named by their numbers, and not by their places in the cast" with scenarios {
  with_tool(() => {
    rows = "1,0,0.03,0\n1,1,5.03,1\n1,999999999,2.03,7\n"
    expect round_trip(rows, "--exact 999999999,0").map(cue => cue.mark.x) == [30, 5000, 2030]
  })
}

test "a revision corrects the named dancers' marks, and no others" with scenarios {
  both = "1,2,1.06,0.08,1,0\n1,3,2.03,0,2,0\n2,2,0.999,2,1,2\n"
  (options, report, rows) = each(
    ("--exact 3", "1 mark changed for 1 dancer:", "1,3,2.03,0,2,0\n"),
    ("--exact 3,2,3", "3 marks changed for 2 dancers:", both),
    ("--exact 3 --exact 2", "3 marks changed for 2 dancers:", both),
  )

  with_tool(() => {
    revised = revise(quartet, loose_rows, options)
    expect revised.exit_code == 0 and revised.stderr.starts_with(report)
    expect run_command("decode --changes", input: "{quartet}+{revised.stdout}").stdout
      == "{changes_header}{rows}"
  })
}

test "correcting a lead in a block with no room to spare moves only a row and a column"
    with scenarios {
  rows = List.filled_by(200, at => "1,{at + 1},{at % 20 * 50 + 3}e-2,{at / 20 * 50 + 3}e-2\n")
  with_tool(() => {
    revised = revise("3BZ1T02E9534WG02RG8RXA", rows.join(""), "--exact 1")
    expect revised.exit_code == 0 and revised.stderr.starts_with("29 marks changed for 29 dancers:")
  })
}

test "there's no revision if the named dancers' marks are exact already" with scenarios {
  with_tool(() => {
    expect revise(quartet, loose_rows, "--exact 1,4")
      == CommandResult { stderr: "no marks changed\n" }
  })
}

test "a code doesn't remember who was named" with scenarios {
  with_tool(() => {
    code = encode_rows(loose_rows, "--exact 2").stdout
    expect revise(code, loose_rows.replace("1.06,0.08", "1.05,0.08"))
      == CommandResult { stderr: "no marks changed\n" }
  })
}

test "the lowest named number that isn't in the sheet is refused" with scenarios {
  with_tool(() => {
    expect encode_rows(loose_rows, "--exact 12,2,9") == refusal(1, "the sheet has no dancer 9")
    expect revise(quartet, "1,1,0,0\n1,2,1,0\n1,3,2,0\n2,1,0,2\n2,2,1,2\n2,3,2,2\n", "--exact 4")
      == refusal(1, "the sheet has no dancer 4")
  })
}

test "anything but numbers joined by commas is a bad command line" with scenarios {
  dancers = each("2,,3", "", ",", "2,", ",2", "2-3", "-2", "+2", "2.0", "2;3", "two", "1000000000")
  with_tool(() => {
    expect encode_rows(loose_rows, "--exact={dancers}")
      == refusal(2, "--exact must be dancers' numbers joined by commas, as in 17,88 (see --help)")
  })
}

test "a search that panics or never ends is given up" {
  sim.allow_panics(2)
  expect attempt(1s, () => "CODE") == "CODE"
  expect attempt(1s, () => panic("a bug in the search")) is none
  expect attempt(100ms, () => {
    var text = ""
    while text.size < 2 {
      text = if text.is_empty() { "0" } else { "" }
    }

    text
  }) is none
}
