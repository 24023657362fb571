// Revisions, through `encode --from` and `decode`.
import random
import server/scenarios { CommandResult, run_command }
import ./commands {
  changes_header, decoded_spots, encode_rows, quartet, quartet_rows, refusal, revise,
}
import ./main { with_tool }
import ./show

test "there's no revision if the sent marks already keep every rule" with scenarios {
  rows = quartet_rows.replace("1,2,1,0", each("1,2,1.06,0.08", "1,2,1.0999999,0"))
  with_tool(() => {
    expect revise(quartet, rows) == CommandResult { stderr: "no marks changed\n" }
    expect revise(quartet, rows, "--tolerance 0.05").stderr.starts_with("1 mark changed")
  })
}

test "a mark that's just out of tolerance is the only one to change" with scenarios {
  with_tool(() => {
    revised = revise(
      "ky7h0 v4083 dp8je fswj",
      quartet_rows.replace("1,2,1,0", "1,2,1.101,0"),
      each("", "--blocks"),
    )
    text = revised.stdout.trim()
    expect revised.stderr == "1 mark changed for 1 dancer: {text.size} characters, 1 text message\n"
    expect run_command("decode {quartet}+{text} --changes").stdout
      == "{changes_header}1,2,1.1,0,1,0\n"
  })
}

test "partners who were sent to the same mark are parted, and only one has to move" with scenarios {
  with_tool(() => {
    revised = revise("HY3G1198J822HB", "1,1,1.04,2\n1,2,0.96,2\n")
    expect revised.stderr.starts_with("1 mark changed")
      and revised.stderr.ends_with("1 text message\n")
    given = decoded_spots("HY3G1198J822HB + {revised.stdout}")
    expect given[0].gap(given[1]) >= 70_000.0
  })
}

test "a revision may drop a dancer and add a formation" with scenarios {
  rows = "1,1,0,0\n1,2,1,0\n1,3,2,0\n2,1,0,2\n2,2,1,2\n2,3,2,2\n3,1,0,4\n3,2,1,4\n3,3,2,4\n"
  with_tool(() => {
    revised = revise(quartet, rows)
    expect revised.stderr.starts_with("5 marks changed for 4 dancers: ")
    parts = "{quartet} + {revised.stdout.trim()}"
    expect run_command("decode {parts}").stdout == "formation,dancer,x,y\n{rows}"
    expect run_command("decode {parts} --changes --dancer 4").stdout
      == "{changes_header}1,4,,,3,0\n2,4,,,3,2\n"

    // The changes are the last revision's alone.
    later = "{parts} + {revise(parts, rows.replace("3,3,2,4", "3,3,5,4")).stdout.trim()}"
    expect run_command("decode {later} --changes").stdout == "{changes_header}3,3,5,4,2,4\n"
    expect run_command("decode {later} --changes --dancer 4").exit_code == 1
  })
}

test "a revision says which dancers and formations it drops, after its report" with scenarios {
  (rows, changed, dropped) = each(
    ("1,1,0,0\n1,2,1,0\n1,3,2,0\n1,4,3,0\n", "4 marks changed for 4", "formations dropped: 2\n"),
    ("1,2,1,0\n2,2,1,2\n", "6 marks changed for 3", "dancers dropped: 1 3-4\n"),
    ("2,2,1,2\n", "7 marks changed for 4", "dancers dropped: 1 3-4\nformations dropped: 1\n"),
  )

  with_tool(() => {
    revised = revise(quartet, rows)
    text = revised.stdout.trim()
    expect revised.exit_code == 0
    expect revised.stderr == "{changed} dancers: {text.size} characters, 1 text message\n{dropped}"
    expect run_command("decode {quartet}+{text}").stdout == "formation,dancer,x,y\n{rows}"
  })
}

// Returns the numbers that a list such as "1 3-4" stands for.
fn numbers_in(runs: Str) -> List<Int> {
  runs.split(' ').list().flat_map(run => {
    ends = run.split('-').map(end => end.to_int() else panic("a run's ends are numbers"))
    List.filled_by(ends[ends.size - 1] - ends[0] + 1, at => ends[0] + at)
  })
}

test "whatever a revision drops is named, and nothing else is" (seed: Int) with scenarios {
  // Each show is its dancers' numbers and its formations'.
  var rng = random.new(seed)
  shows = List.filled_by(3, _ => List.filled_by(2, _ => {
    show.in_order(List.filled_by(rng.between(1, 12), _ => 999 * rng.below(2) + rng.below(4)))
  }))

  sheets = shows.map(numbers => {
    numbers[1].flat_map(f => numbers[0].map(d => "{f},{d},{d % 11},{f % 11}\n")).join("")
  })

  with_tool(() => {
    var parts = encode_rows(sheets[0]).stdout
    for at in 1..shows.size {
      revised = revise(parts, sheets[at])
      if not revised.stdout.is_empty() { parts.add("+{revised.stdout}") }
      var lines = revised.stderr.lines()[1..]
      for kind, title in ["dancers", "formations"] {
        dropped = shows[at - 1][kind].filter(number => not shows[at][kind].has(number))
        if dropped.is_empty() { continue }
        expect lines.first()?.strip_prefix("{title} dropped: ") is some(runs)
          and numbers_in(runs) == dropped
        lines = lines[1..]
      }

      expect revised.exit_code == 0 and lines.is_empty()
    }
  })
}

test "the changes are the marks that were moved, dropped or added" with scenarios {
  rows = "1,0,-1,0\n1,1,0,0\n1,2,1,0.25\n1,3,2,0\n2,0,-1,2\n2,1,0,2\n2,2,1,2\n2,3,2,2\n"
  with_tool(() => {
    parts = "{quartet} + {revise(quartet, rows, "--tolerance 0").stdout.trim()}"
    expect run_command("decode {parts}").stdout == "formation,dancer,x,y\n{rows}"
    expect run_command("decode --changes", input: parts) == CommandResult {
      stdout: "{changes_header}1,0,-1,0,,\n1,2,1,0.25,1,0\n1,4,,,3,0\n2,0,-1,2,,\n2,4,,,3,2\n",
    }

    expect run_command("decode --changes --dancer 0 {parts}").stdout
      == "{changes_header}1,0,-1,0,,\n2,0,-1,2,,\n"
    expect run_command("decode --changes --dancer 4 {parts}").stdout
      == "{changes_header}1,4,,,3,0\n2,4,,,3,2\n"
    expect run_command("decode --changes --dancer 3 {parts}")
      == CommandResult { stdout: changes_header }
    expect run_command("decode --changes --dancer 5 {parts}")
      == refusal(1, "this code has no dancer 5")
    expect run_command("decode --dancer 4 {parts}") == refusal(1, "this code has no dancer 4")
  })
}

test "a revision that was sent gives its changes, and is refused a second time" with scenarios {
  sent = "00P0XPKZFGM8C14FV10DG0864MEQ0"
  with_tool(() => {
    expect run_command("decode --changes", input: "{quartet} + {sent}\n") == CommandResult {
      stdout: "{changes_header}1,0,-1,0,,\n1,2,1,0.25,1,0\n1,4,,,3,0\n2,0,-1,2,,\n2,4,,,3,2\n",
    }

    expect run_command("decode {quartet} + {sent} + {sent}") == refusal(
      1,
      "part 3 is for a different code: a revision may be missing, repeated or out of order",
    )
  })
}

test "a code alone has no changes to show" with scenarios {
  with_tool(() => {
    expect run_command("decode {quartet} --changes")
      == refusal(1, "this code has no revision after it, so there are no changes to show")
  })
}

test "a later part that's a whole code, or empty, or not even text, is refused" with scenarios {
  command = each("decode", "explain")
  with_tool(() => {
    expect run_command("{command} {quartet} + HY3G1198J822HB")
      == refusal(1, "part 2 is a whole code, and not a revision")
    expect run_command(command, input: "{quartet}+\n")
      == refusal(1, "part 2 is mistyped or incomplete")
    expect run_command(command, input: concat([quartet, "+", [0xFF]]))
      == refusal(1, "part 2 is mistyped or incomplete: a code never has the character \u{fffd}")
  })
}

test "a file that decode would refuse gets no revision" with scenarios {
  with_tool(() => {
    text = revise(quartet, "1,1,5,5\n").stdout
    expect revise("KY7H0V4083DP8JEFSWK", quartet_rows)
      == refusal(1, "the code is mistyped or incomplete")
    expect revise(text, quartet_rows)
      == refusal(1, "this is a revision, and needs the code in front of it")
    expect revise("{quartet}+{text}+{text}", quartet_rows) == refusal(
      1,
      "part 3 is for a different code: a revision may be missing, repeated or out of order",
    )
    expect run_command("encode duet.csv --from x") == refusal(2, "\"x\": no such file or folder")
  })
}
