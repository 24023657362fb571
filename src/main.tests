// These tests run the real main on a simulated machine. So do accuracy.tests, exact.tests,
// explain.tests, revising.tests and slips.tests, which each take one subject.
import random
import sim
import server/scenarios { CommandResult, run_command }
import ./commands { Cue, encode_rows, printed_cues, quartet, quartet_rows, refusal, spot_of }
import ./staging { crowd, jittered, mirrored, row }

const duet = "formation,dancer,x,y\n1,7,0,0\n1,12,1.53,-2\n2,7,3,0.5\n2,12,-4,1\n"
const rounded_duet = "formation,dancer,x,y\n1,7,0,0\n1,12,1.5,-2\n2,7,3,0.5\n2,12,-4,1\n"

pub fn with_tool(scene: fn()) {
  scenarios.run(main, autostart: false, files: [("duet.csv", duet)], scene)
}

test "a sheet becomes a code, and the code becomes everyone's marks or one dancer's"
    with scenarios {
  with_tool(() => {
    encoded = run_command("encode duet.csv")
    code = encoded.stdout.trim()
    expect encoded.stderr == "2 dancers in 2 formations: {code.size} characters, 1 text message\n"
    expect run_command("encode -", input: duet) == encoded
    expect run_command("decode {code}") == CommandResult { stdout: rounded_duet }
    expect run_command("decode", input: encoded.stdout) == CommandResult { stdout: rounded_duet }
    expect run_command("decode --dancer 12 {code}").stdout
      == "formation,dancer,x,y\n1,12,1.5,-2\n2,12,-4,1\n"
    expect run_command("decode --dancer 8 {code}") == refusal(1, "this code has no dancer 8")
  })
}

test "a code in blocks can be typed without quotes" with scenarios {
  with_tool(() => {
    code = run_command("encode duet.csv --blocks --tolerance 0").stdout.trim()
    expect code[5] == ' '
    expect run_command("decode {code.lower_ascii()}").stdout == duet
  })
}

test "look-alike letters, spaces and hyphens make no difference to a dancer's marks"
    with scenarios {
  with_tool(() => {
    expect run_command("decode ky7h-ov4O8 3dp8jefswj --dancer 3")
      == CommandResult { stdout: "formation,dancer,x,y\n1,3,2,0\n2,3,2,2\n" }
  })
}

test "a sheet from a spreadsheet gets the same code as a tidy one" with scenarios {
  saved = "Y,note,Dancer,X,FORMATION\r\n2,,4,3,2\r\n0,\"front, left\",1,0,1\r\n,,,,\r\n"
    + "2,,1,0,2\r\n0,,3,2,1\r\n2,,3,2,2\r\n0,,2,1,1\r\n2,,2,1,2\r\n0,,4,3,1\r\n"
  with_tool(() => {
    expect run_command("encode - --blocks", input: saved) == CommandResult {
      stdout: "KY7H0 V4083 DP8JE FSWJ\n",
      stderr: "4 dancers in 2 formations: 22 characters, 1 text message\n",
    }
  })
}

test "the spacing is the one that was asked for" with scenarios {
  with_tool(() => {
    // The pair starts 2.518 apart, and the usual rounding leaves them 2.5 apart.
    code = run_command("encode duet.csv --spacing 2.51").stdout
    expect run_command("decode", input: code).stdout.contains("1,12,1.6,-2\n")
  })
}

test "a sheet with no pair under the spacing gets the code that it always has" with scenarios {
  with_tool(() => {
    expect encode_rows("1,1,1.04,2\n1,2,0.96,2\n", "--spacing 0").stdout == "HY3G1198J822HB\n"
    expect encode_rows(quartet_rows).stdout == "{quartet}\n"
  })
}

test "a code that encode would no longer print still gives its marks" with scenarios {
  with_tool(() => {
    expect run_command("decode JY3GGG78520V40HJGX").stdout
      == "formation,dancer,x,y\n1,1,0,0\n1,2,0.4,0.1\n1,3,1,0.3\n"
    expect run_command("decode JY3GG96NX569DF9N70FZ2M").stdout
      == "formation,dancer,x,y\n1,1,-4.2,-0.6\n1,2,-1.3,-4.8\n1,3,3.8,5.5\n"
    expect run_command("decode JY3GG96NX69DF9N70FZ2M")
      == refusal(1, "the code is mistyped or incomplete")
  })
}

test "bad input exits with 1, and a bad command line or file with 2" with scenarios {
  with_tool(() => {
    expect run_command("decode ABCDEFGH") == refusal(1, "the code is mistyped or incomplete")
    expect run_command("encode -", input: "{duet}3,7,0,0\n")
      == refusal(1, "dancer 12 has no mark in formation 3")
    expect encode_rows("1,1,0,0\n1,2,1,0\n2,1,0,2\n")
      == refusal(1, "dancer 2 has no mark in formation 2")
    expect run_command("encode -", input: [0xFF]) == refusal(1, "the input isn't UTF-8 text")
    expect run_command("encode -", input: "{duet}3,7\n").exit_code == 1
    expect run_command("encode x") == refusal(2, "\"x\": no such file or folder")
    expect run_command("encode duet.csv --tolerance -1").exit_code == 2
    expect run_command("encode duet.csv --spacing 1001").exit_code == 2
  })
}

// Writes the rows and the columns in any order, among others that don't count.
fn untidy_sheet(cues: [Cue], seed: Int) -> Text {
  var rng = random.new(seed), order: List<Int> = [0, 1, 2, 3, 4]
  rng.shuffle(edit order)
  var rows: List<List<Text>> = cues.map(cue => [
    "{cue.formation}",
    " {cue.dancer}",
    "{cue.spot.x / 1000}e-3",
    (F64(cue.spot.y) / 1e6).to_fixed(5),
    `"1,2"`,
  ])
  rows.push(["", "", "", "", ""])
  rng.shuffle(edit rows)
  rows.insert(0, ["Formation", "dancer", "x", " Y", "note"])
  rows.map(cells => order.map(at => cells[at]).join(",")).join("\r\n")
}

test "each row of an untidy sheet reaches its own dancer" (
  seed: Int,
  tolerance: u8,
  first_number: u16,
  in_blocks: Bool,
) with scenarios {
  side = row(4, (300, 0), (400, 310)) + crowd(1, 1500, seed)
  formations = [jittered(side + mirrored(side), 20, seed), crowd(10, 1000, seed)]
  var cues = List<Cue>()
  for f, marks in formations {
    for d, mark in marks {
      cues.push(Cue { formation: 9 + 91 * f, dancer: first_number + d * d, spot: spot_of(mark) })
    }
  }

  with_tool(() => {
    options = "--tolerance 0.{Int(tolerance).zero_pad(3)}{if in_blocks { " --blocks" } else { "" }}"
    code = run_command("encode - {options}", input: untidy_sheet(cues, seed)).stdout
    given = printed_cues(run_command("decode", input: code).stdout)
    expect given.map(cue => (cue.formation, cue.dancer))
      == cues.map(cue => (cue.formation, cue.dancer))
    for a, cue in cues {
      expect cue.spot.squared_gap(given[a].spot) <= (Int(tolerance) * 1000).pow(2)
      for b in a - a % 10..a {
        if not cue.spot.crowds(cues[b].spot) { expect not given[a].spot.crowds(given[b].spot) }
      }
    }

    for cue in cues[..10] {
      own = run_command("decode --dancer {cue.dancer}", input: code).stdout
      expect printed_cues(own) == given.filter(other => other.dancer == cue.dancer)
    }
  })
}

test "a search that panics or never ends is given up" {
  sim.allow_panics(2)
  expect attempt(1s, () => "CODE") == "CODE"
  expect attempt(1s, () => panic("a bug in the search")) is none
  expect attempt(100ms, () => {
    var text = ""
    while text.size < 2 {
      text = if text.is_empty() { "0" } else { "" }
    }

    text
  }) is none
}
