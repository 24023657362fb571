// Naming dancers with `--exact`, in codes and in revisions.
import server/scenarios { CommandResult, run_command }
import ./commands { changes_header, encode_rows, quartet, refusal, revise, round_trip }
import ./main { with_tool }

// The quartet's code keeps every rule for these rows.
const loose_rows = "1,1,0.0004,-0.0003\n1,2,1.06,0.08\n1,3,2.03,0\n1,4,3,0\n"
  + "2,1,0,2\n2,2,0.9994,2\n2,3,2,2\n2,4,3,2\n"

test "a named dancer gets the nearest millimetre in every formation" with scenarios {
  with_tool(() => {
    encoded = encode_rows(loose_rows, each("--exact 2", "--exact 002,2 --blocks"))
    expect encoded.exit_code == 0 and encoded.stderr.starts_with("4 dancers in 2 formations:")
    expect run_command("decode --dancer 2", input: encoded.stdout).stdout
      == "formation,dancer,x,y\n1,2,1.06,0.08\n2,2,0.999,2\n"
  })
}

test "named dancers whose marks are halfway between two millimetres get a known code"
    with scenarios {
  with_tool(() => {
    encoded =
      encode_rows("1,1,0.0005,0.0015\n1,2,1.0625,0.08\n1,3,2.03,0\n1,4,3,0\n", "--exact 1,2")
    expect encoded.exit_code == 0 and encoded.stdout == "KY3SVSG0B89P1780H6S099BJH\n"
  })
}

test "dancers are named by their numbers, and not by their places in the cast" with scenarios {
  with_tool(() => {
    rows = "1,0,0.03,0\n1,1,5.03,1\n1,999999999,2.03,7\n"
    given = round_trip(rows, "--exact 999999999,0")
    expect given.map(spot => spot.x) == [30_000, 5_000_000, 2_030_000]
  })
}

test "a revision corrects the named dancers' marks, and no others" with scenarios {
  both = "1,2,1.06,0.08,1,0\n1,3,2.03,0,2,0\n2,2,0.999,2,1,2\n"
  (options, report, rows) = each(
    ("--exact 3", "1 mark changed for 1 dancer:", "1,3,2.03,0,2,0\n"),
    ("--exact 3,2,3", "3 marks changed for 2 dancers:", both),
    ("--exact 3 --exact 2", "3 marks changed for 2 dancers:", both),
  )

  with_tool(() => {
    revised = revise(quartet, loose_rows, options)
    expect revised.exit_code == 0 and revised.stderr.starts_with(report)
    expect run_command("decode --changes", input: "{quartet}+{revised.stdout}").stdout
      == "{changes_header}{rows}"
  })
}

test "correcting a lead in a block with no room to spare moves only a row and a column"
    with scenarios {
  rows = List.filled_by(200, at => "1,{at + 1},{at % 20 * 50 + 3}e-2,{at / 20 * 50 + 3}e-2\n")
  with_tool(() => {
    revised = revise("3BZ1T02E9534WG02RG8RXA", rows.join(""), "--exact 1")
    expect revised.exit_code == 0 and revised.stderr.starts_with("29 marks changed for 29 dancers:")
  })
}

test "correcting a lead in a small, tight block gets a known revision" with scenarios {
  rows =
    "1,1,0.03,0.03\n1,2,0.53,0.03\n1,3,1.03,0.03\n1,4,0.03,0.53\n1,5,0.53,0.53\n1,6,1.03,0.53\n"
  with_tool(() => {
    expect revise("NY3G7089DD09QGY42D", rows, "--exact 1") == CommandResult {
      stdout: "00W0E1F9069CSH1BEX83N316PG0CHMCSZ7N\n",
      stderr: "4 marks changed for 4 dancers: 35 characters, 1 text message\n",
    }
  })
}

test "there's no revision if the named dancers' marks are exact already" with scenarios {
  with_tool(() => {
    expect revise(quartet, loose_rows, "--exact 1,4")
      == CommandResult { stderr: "no marks changed\n" }
  })
}

test "a code doesn't remember who was named" with scenarios {
  with_tool(() => {
    code = encode_rows(loose_rows, "--exact 2").stdout
    expect revise(code, loose_rows.replace("1.06,0.08", "1.05,0.08"))
      == CommandResult { stderr: "no marks changed\n" }
  })
}

test "the lowest named number that isn't in the sheet is refused" with scenarios {
  with_tool(() => {
    expect encode_rows(loose_rows, "--exact 12,2,9") == refusal(1, "the sheet has no dancer 9")
    expect revise(quartet, "1,1,0,0\n1,2,1,0\n1,3,2,0\n2,1,0,2\n2,2,1,2\n2,3,2,2\n", "--exact 4")
      == refusal(1, "the sheet has no dancer 4")
  })
}

test "anything but numbers joined by commas is a bad command line" with scenarios {
  dancers = each("2,,3", "", ",", "2,", ",2", "2-3", "-2", "+2", "2.0", "2;3", "two", "1000000000")
  with_tool(() => {
    expect encode_rows(loose_rows, "--exact={dancers}")
      == refusal(2, "--exact must be dancers' numbers joined by commas, as in 17,88 (see --help)")
  })
}
