// Runs the real command on a simulated machine, and says how it may end.
import server/scenarios { CommandResult, run_command, write_file }
import ../main

// In every test it's the afternoon of January 7, unless the test passes arguments of its own.
pub const usual_arguments = "e.csv r.csv c.csv --now 2027-01-07T15:00:00Z"

// These serve an exposure of 300 s in Ha at -10 °C.
pub const dark_and_flat = """
  id,kind,time,seconds,filter,temperature
  d,dark,2027-01-06T12:00:00Z,300,,-10
  f,flat,2027-01-06T12:30:00Z,3,Ha,
  """

pub const only_a_dark = """
  id,kind,time,seconds,filter,temperature,angle
  d,dark,2027-01-06T18:00:00Z,300,,-10,
  """

pub const planned_cleaning = "time,part\n2027-01-08T18:00:00Z,optics"

// Runs `scene` on a new machine that has the three files of `usual_arguments`.
pub fn with_sheets(exposures: [u8], references: [u8], changes: [u8], scene: fn()) {
  scenarios.run(main.main, autostart: false, () => {
    write_file("e.csv", exposures)
    write_file("r.csv", references)
    write_file("c.csv", changes)
    scene()
  })
}

// How the command ends for these sheets, each of which is given its last newline.
pub fn run_on(
  exposures: Str,
  references: Str = dark_and_flat,
  changes: Str = "time,part",
  options: Str = "",
) -> CommandResult {
  var ran: CommandResult? = none
  with_sheets("{exposures}\n", "{references}\n", "{changes}\n", () => {
    ran = run_command("{usual_arguments} {options}")
  })

  ran else panic("the scene has run")
}

pub fn printed(report: Str) -> CommandResult { CommandResult { stdout: "{report}\n" } }

// The JSON is one long line, so tests write it in pieces.
pub fn printed_json(pieces: [Str]) -> CommandResult { printed(pieces.join("")) }

pub fn refused(message: Str) -> CommandResult {
  CommandResult { exit_code: 1, stderr: "usable: {message}\n" }
}
