// These run the real main on a simulated machine, and test its options, streams and exit codes.
//
// The tests of what it makes of an event are in command/, which has a file for each subject.
import server/scenarios { CommandResult, run_command, start_command }
import ./command/helpers { accept, dinner, entry, event_with, friday, report_for, run }

pub const demo: Str = embed "../demo/wedding.json"
const thursday = "--at 2027-06-10T09:00:00Z"

pub fn with_tool(scene: fn()) {
  scenarios.run(main, autostart: false, files: [("wedding.json", demo)], scene)
}

test "the demo's numbers" with scenarios {
  outcome = run("wedding.json {thursday}")
  expect outcome.exit_code == 0 and outcome.stderr == ""
  expect outcome.stdout.contains("""
    Dinner, starting 2027-06-12T18:00:00Z
      Guaranteed: 184 (184 expected)
      Cook for: 189 (104 beef, 62 fish, 12 vegan, 11 unassigned)
      Reduction available: 0
      Awaiting consent: guarantee 184 to 190, vegan 12 to 18 (count d6, sent 2027-06-10T08:00:00Z)
      Unacknowledged: service (revisions 4 to 5), billing (revisions 1 to 5)
    """)
  expect outcome.stdout.contains("""
    Brunch, starting 2027-06-13T11:00:00Z
      Guaranteed: 77 (77 expected)
      Cook for: 79 (79 unassigned)
      Reduction available: 1
      Awaiting consent: nothing
    """)

  // Standard input and a time with an offset give the same report.
  expect run("--at 2027-06-10T05:00:00-04:00", demo) == outcome
}

test "the report is as of now, unless --at is given" with scenarios {
  with_tool(() => {
    before = Clock.now()
    heading = run_command("wedding.json").stdout.lines()[0]
    expect time.parse(heading.trim_prefix("As of ")) is some(at) and before <= at <= Clock.now()
  })
}

test "a refused entry is reported, and the rest are replayed" with scenarios {
  outcome = run(thursday, demo.replace(`"decline": "d5"`, `"accept": "d4"`))
  expect outcome == CommandResult {
    exit_code: 1,
    stdout: run(thursday, demo).stdout,
    stderr: "banquet: log[10] was refused: count d4 isn't awaiting consent\n",
  }
}

test "every refusal is reported, however many there are" with scenarios {
  input = event_with([dinner], List.filled(1001, entry("2027-06-10T10:00:00Z", accept("z"))))
  refusals = List.filled_by(1001, i => "log[{i}] was refused: count z isn't awaiting consent")
  expect report_for(input, friday, refusals) == """
    As of 2027-06-11T12:00:00Z

    Dinner, starting 2027-06-12T18:00:00Z
      Guaranteed: 0 (0 expected)
      Cook for: 0 (0 unassigned)
      Reduction available: 0
      Awaiting consent: nothing
      Unacknowledged: nothing

    """
}

test "a missing file or a wrong time exits with 2" with scenarios {
  expect run("x")
    == CommandResult { exit_code: 2, stderr: "banquet: \"x\": no such file or folder\n" }
  expect run("wedding.json --at noon").exit_code == 2
}

test "a reader that goes away ends the tool with 141" with scenarios {
  with_tool(() => {
    process = start_command("wedding.json")
    process.close_output()
    expect process.wait_for_exit(1m) == 141
  })
}
