// Helpers that run the tool's commands and read what they print, without the program's help.
import server/scenarios { CommandResult, run_command }
import ./show { Mark }
import ./staging

// Two rows of four, a metre apart, and their code.
pub const quartet_rows = "1,1,0,0\n1,2,1,0\n1,3,2,0\n1,4,3,0\n2,1,0,2\n2,2,1,2\n2,3,2,2\n2,4,3,2\n"
pub const quartet = "KY7H0V4083DP8JEFSWJ"

pub const changes_header = "formation,dancer,x,y,was_x,was_y\n"

pub fn refusal(exit_code: u8, message: Str) -> CommandResult {
  CommandResult { exit_code, stderr: "dancecode: {message}\n" }
}

pub fn encode_rows(rows: Str, options: Str = "") -> CommandResult {
  run_command("encode - {options}", input: "formation,dancer,x,y\n{rows}")
}

pub fn revise(sent: Str, rows: Str, options: Str = "") -> CommandResult {
  scenarios.write_file("sent.txt", "{sent}\n")
  encode_rows(rows, "--from sent.txt {options}")
}

// A mark in micrometres, which is finer than a code can be.
pub data Spot { x: Int, y: Int }

pub fn spot_of(mark: Mark) -> Spot { Spot { x: mark.x * 1000, y: mark.y * 1000 } }

pub fn Spot.squared_gap(self, other: Spot) -> Int { (@x - other.x).pow(2) + (@y - other.y).pow(2) }

pub fn Spot.gap(self, other: Spot) -> F64 { F64(@squared_gap(other)).sqrt() }

// Whether the two are closer than the usual spacing.
pub fn Spot.crowds(self, other: Spot) -> Bool { @squared_gap(other) < 500_000 * 500_000 }

pub fn Spot.is_rounding_of(self, other: Spot) -> Bool {
  (@x - other.x).abs() <= 500 and (@y - other.y).abs() <= 500
}

// A row of a sheet.
pub data Cue { formation: Int, dancer: Int, spot: Spot }

pub fn printed_cues(output: Str) -> List<Cue> {
  output.lines()[1..].map(line => {
    cells = line.split(',').map(cell => cell.to_float() else panic("a cell is a number"))
    numbers = cells[..2].map(cell => cell.to_int() else panic("a number is whole"))
    Cue {
      formation: numbers[0],
      dancer: numbers[1],
      spot: spot_of(staging.mark_at(cells[2] * 1000.0, cells[3] * 1000.0)),
    }
  })
}

// Returns the marks that a code and any revisions expand into.
pub fn decoded_spots(parts: Str) -> List<Spot> {
  printed_cues(run_command("decode", input: parts).stdout).map(cue => cue.spot)
}

// Returns the marks that a sheet's code expands into.
pub fn round_trip(rows: Str, options: Str = "") -> List<Spot> {
  decoded_spots(encode_rows(rows, options).stdout)
}
