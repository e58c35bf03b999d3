// The crew and the helpers that the tests share.
import ./crew { Crew }
import ./crew_reader
import ./sheet { Sheet }

// The two lines that begin most of the tests' crew files.
pub const settings = "first call: 07:00\ngrace: 5m\n"

pub const crew_file = settings + """

  Camera: rest 11h, walk 20m
    Ana Ruiz
    Cam Okafor
  Grip: rest 10h, walk 30m
    Andy Bell
    Zoë Li
  """

pub fn small_crew() -> Crew { crew_in(crew_file) }

pub fn crew_in(text: Str) -> Crew {
  crew_reader.parse(text) catch _ { panic("the sample is valid") }
}

pub fn at(hour: Int, minute: Int) -> Int { hour * 60 + minute }

// Each person's out time, in the file's order.
pub fn outs(sheet: Sheet) -> List<Int?> { sheet.rows.map(row => row.wrap?.out) }
