// The crew that the tests share.
import ./crew { Crew }

pub const crew_file = """
  first call: 07:00
  grace: 5m

  Camera: rest 11h, walk 20m
    Ana Ruiz
    Cam Okafor
  Grip: rest 10h, walk 30m
    Andy Bell
    Zoë Li
  """

pub fn small_crew() -> Crew { crew_in(crew_file) }

pub fn crew_in(text: Str) -> Crew {
  crew.parse(text) catch _ { panic("the sample is valid") }
}
