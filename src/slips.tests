// Codes that are typed into the command with a character left out or added.
import server/scenarios { CommandResult, run_command }
import ./commands { encode_rows }
import ./main { with_tool }
import ./staging

// The slip in this one's code is among the dancers' numbers, and turns 97 into 93.
fn gappy_row() -> Text {
  numbers = [8, 9, 34, 48, 57, 59, 72, 87, 92, 97]
  List.filled_by(numbers.size, at => "1,{numbers[at]},{at},0\n").join("")
}

// Each of these sheets has a shortest code in which one slip gets past `decode`.
test "a character that's left out or added is refused" with scenarios {
  (rows, options, shortest) = each(
    ("1,1,-4.2,-0.6\n1,2,-1.3,-4.8\n1,3,3.8,5.5\n", "", "JY3GG96NX569DF9N70FZ2M"),
    ("1,1,-0.099,-0.9\n1,2,3,2.3\n", "--tolerance 0", "HY3GY42Q3GV0EHVHT007AQD"),
    ("1,1,-0.099,2.1\n1,2,-3.6,0.7\n", "--tolerance 0 --blocks", "HY3GY42Q3XCG22M77EYP7ZX"),
    (gappy_row(), "", "S55351S154GTGYHA5RE42H4EQE5"),
  )

  with_tool(() => {
    encoded = encode_rows(rows, options)
    printed = encoded.stdout.trim()
    code = printed.replace(" ", "")
    expect staging.accepted_slips(shortest).size > 0
    expect staging.accepted_slips(code) == []
    expect code.size <= shortest.size + 2
    expect encoded.stderr.lines().size == 1
      and encoded.stderr.ends_with(": {printed.size} characters, 1 text message\n")
    expect run_command("decode {code}") == run_command("decode {shortest}")
  })
}

// Twenty dancers in three formations with no pattern, and their shortest code.
const scattered_rows = """
  1,1,3.3,-3.9 1,2,1,-6.6 1,3,-4.3,-5.9 1,4,-4.6,6.5 1,5,9.1,7.2 1,6,-0.8,8.1
  1,7,2.5,1.7 1,8,4.8,-8.3 1,9,-8.3,0 1,10,1.2,2.4 1,11,4.9,-0.1 1,12,-5.2,-7.2
  1,13,-9.5,-5.8 1,14,4.5,-0.3 1,15,3.9,-9.2 1,16,-1.6,3.6 1,17,-7.6,7.9 1,18,4.6,0.6
  1,19,-8.5,2.8 1,20,1.5,-6.8 2,1,9.6,-3.2 2,2,-0.9,8.1 2,3,4.1,-3.7 2,4,7.6,-9.5
  2,5,6.3,-2.1 2,6,-3.2,-8 2,7,8.8,-4.1 2,8,-0.3,1.5 2,9,-7.9,5.5 2,10,5.4,-5.7
  2,11,3.9,-5.4 2,12,9.5,-0.6 2,13,-2.5,7.9 2,14,-0.9,2.7 2,15,-7.3,3.7 2,16,-4,-1.9
  2,17,9,7.4 2,18,8.5,-2.4 2,19,1.4,7.3 2,20,-5.6,1.4 3,1,1.7,1.1 3,2,8.8,-9.9
  3,3,-7.4,8.6 3,4,-6.5,-4.8 3,5,5,2.4 3,6,5.9,3.5 3,7,2.9,6 3,8,8.5,5.1
  3,9,-9.1,-4.2 3,10,8.4,-2.5 3,11,5,1 3,12,6.2,4.4 3,13,-6.3,9.2 3,14,-4.5,-4
  3,15,-7.2,7.2 3,16,5.4,-1.6 3,17,-9.7,-8.7 3,18,4.5,-0.9 3,19,-5.9,-3 3,20,-4.8,-0.7
  """

const scattered_code = "8ZJW4BYQTRPQ6HHZYEBVN0SC6NAR1MEBJGKT8APEYXVBAD47QZDZXZ2DERTPJH2NC0TBYV9JH"
  + "G25QBQZZ3CHTYYBZQK01NE6ZSPHGCKZKX5D5XZBR7ZZQ80JGYVBVSACMTHZE9TECZ27YYY0H4"
  + "0QSQ3ZJX0V7HC9Z0DYYSWN2D1KQ81N2CRS0NZXE07SCXVRVFXCWRNBEFZXVXE9HJD8B702GHB"

test "a character that's added to a code of two text messages is refused" with scenarios {
  sheet_text = "formation,dancer,x,y\n{scattered_rows.replace(" ", "\n")}\n"
  with_tool(() => {
    expect staging.accepted_slips(scattered_code) == [scattered_code.replace("Z0DYY", "Z0DHYY")]
    expect run_command("decode {scattered_code}") == CommandResult { stdout: sheet_text }

    encoded = run_command("encode -", input: sheet_text)
    code = encoded.stdout.trim()
    expect staging.accepted_slips(code) == []
    expect encoded.stderr == "20 dancers in 3 formations: {code.size} characters, 2 text messages\n"
    expect run_command("decode {code}") == CommandResult { stdout: sheet_text }
  })
}
