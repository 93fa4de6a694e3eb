// The command line: options, exit codes and messages, tried on the files in example/. Each rule has
// a file in command/, whose tests bring their own sheets.
import server/scenarios { CommandResult, run_command, start_command, write_file }
import ./command/harness { refused, usual_arguments, with_sheets }

with scenarios

const exposures: [u8] = embed "../example/exposures.csv"
const references: [u8] = embed "../example/references.csv"
const changes: [u8] = embed "../example/changes.csv"
const expected_report: [u8] = embed "../example/report.txt"

fn with_example(scene: fn()) { with_sheets(exposures, references, changes, scene) }

// The example's line for one exposure, with single spaces between the columns.
fn line_for(id: Str, options: Str) -> Text {
  output = run_command("{usual_arguments} {options}").stdout
  line = output.lines().first_where(each => each.starts_with(id)) else panic("it has no line")
  line.words().list().join(" ")
}

test "the example's report" {
  with_example(() => {
    expect run_command(usual_arguments) == CommandResult { stdout: expected_report.utf8_lossy() }
  })
}

test "--json chooses the other format" {
  with_example(() => {
    expect run_command("{usual_arguments} --json").stdout.starts_with(`{"exposures":[{"id":"ha-1",`)
  })
}

test "each option moves its own limit" {
  with_example(() => {
    expect line_for("ha-4", "--min-stars-percent 10") == "ha-4 keep dark-300 flat-ha"
    expect line_for("ha-3", "--max-fwhm-percent 200") == "ha-3 keep dark-300 flat-ha"
    expect line_for("ha-6", "--min-stars 385") == "ha-6 reject dark-300 - few stars: 380, limit 385"
    expect line_for("ha-6", "--max-fwhm 3.45")
      == "ha-6 reject dark-300 - blurred: FWHM 3.5, limit 3.45"
    expect line_for("ha-2", "--dark-tolerance 0") == "ha-2 awaiting calibration - flat-ha"
    expect run_command("{usual_arguments} --max-fwhm-percent 99").exit_code == 2
  })
}

test "the angle's tolerance is from 0 to 180 in tenths, and does nothing without angles" {
  with_example(() => {
    for tolerance in ["0", "0.1", "180"] {
      expect run_command("{usual_arguments} --angle-tolerance={tolerance}")
        == run_command(usual_arguments)
    }

    for tolerance in ["-0.1", "180.1", "1.25", "NaN", "wide"] {
      expect run_command("{usual_arguments} --angle-tolerance={tolerance}").exit_code == 2
    }
  })
}

test "the limit on days is a whole number from 1 to 36500, and is in --help" {
  with_example(() => {
    for days in ["1", "36500"] {
      expect run_command("{usual_arguments} --max-flat-days {days}").exit_code == 0
    }

    for days in ["0", "1.5", "-1", "36501", "99999999999999999999", "7d", "NaN", ""] {
      ran = run_command("{usual_arguments} --max-flat-days {days}")
      expect ran.exit_code == 2 and ran.stdout == "" and ran.stderr.contains("--max-flat-days")
    }

    expect run_command("--help").stdout.contains("--max-flat-days N")
  })
}

test "once the planned change has passed, it's too late for the flat" {
  with_example(() => {
    output = run_command("e.csv r.csv c.csv --now 2027-01-10T00:00:00Z").stdout
    expect output.count("too late to take its flat") == 4
    expect not output.contains("flat in Ha")
  })
}

test "bad input gets a message, an exit code and no report" {
  with_example(() => {
    expect run_command("e.csv r.csv x")
      == CommandResult { exit_code: 2, stderr: "usable: \"x\": no such file or folder\n" }
    expect run_command("e.csv c.csv r.csv")
      == refused("c.csv: the first line has no column called id")
    expect run_command("e.csv r.csv c.csv --now 2027-01-07T03:00:00Z")
      == refused("l-1 starts in the future, so check its time and time zone")
  })
}

test "a mistake in a row is named" {
  with_example(() => {
    (file, rows, row, message) = each(
      (
        "e.csv",
        exposures,
        "flat-l,2027-01-07T05:00:00Z,60,L,M42,-5,9,3",
        "more than one image is called flat-l",
      ),
      (
        "e.csv",
        exposures,
        "x,2027-01-07T05:00:00Z,60,L,M42,-5,9,-3",
        "e.csv: line 11: the fwhm is negative or too large",
      ),
      (
        "r.csv",
        references,
        "x,dark,2027-01-07T05:00:00Z,60,,",
        "r.csv: line 5: a dark needs a temperature",
      ),
    )

    write_file(file, concat([rows, row]))
    expect run_command(usual_arguments) == refused(message)
  })
}

test "a reader that goes away ends the tool with 141" {
  with_example(() => {
    process = start_command(usual_arguments)
    process.close_output()
    expect process.wait_for_exit(1m) == 141
  })
}
