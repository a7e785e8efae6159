// These tests run the real main on a simulated machine.
import server/scenarios { CommandResult, run_command, start_command }

const demo: Str = embed "../demo/wedding.json"
const thursday = "--at 2027-06-10T09:00:00Z"

fn with_tool(scene: fn()) {
  scenarios.run(main, autostart: false, files: [("wedding.json", demo)], scene)
}

test "the demo's numbers" with scenarios {
  with_tool(() => {
    run = run_command("wedding.json {thursday}")
    expect run.exit_code == 0 and run.stderr == ""
    expect run.stdout.contains("""
      Dinner, starting 2027-06-12T18:00:00Z
        Guaranteed: 184 (184 expected)
        Cook for: 189 (104 beef, 62 fish, 12 vegan, 11 unassigned)
        Reduction available: 0
        Awaiting consent: guarantee 184 to 190, vegan 12 to 18 (count d6, sent 2027-06-10T08:00:00Z)
        Unacknowledged: service (revisions 4 to 5), billing (revisions 1 to 5)
      """)
    expect run.stdout.contains("""
      Brunch, starting 2027-06-13T11:00:00Z
        Guaranteed: 77 (77 expected)
        Cook for: 79 (79 unassigned)
        Reduction available: 1
        Awaiting consent: nothing
      """)

    // Standard input and a time with an offset give the same report.
    expect run_command("--at 2027-06-10T05:00:00-04:00", input: demo) == run
  })
}

test "the report is as of now, unless --at is given" with scenarios {
  with_tool(() => {
    before = Clock.now()
    heading = run_command("wedding.json").stdout.lines()[0]
    expect time.parse(heading.trim_prefix("As of ")) is some(at) and before <= at <= Clock.now()
  })
}

test "a refused entry is reported, and the rest are replayed" with scenarios {
  with_tool(() => {
    run = run_command(thursday, input: demo.replace(`"decline": "d5"`, `"accept": "d4"`))
    expect run == CommandResult {
      exit_code: 1,
      stdout: run_command(thursday, input: demo).stdout,
      stderr: "banquet: log[10] was refused: count d4 isn't awaiting consent\n",
    }
  })
}

table Mistake       | right: Str        | wrong: Str       | message: Str {
  misspelled        | `"meals"`         | `"meal"`         | "meal isn't allowed here"
  negative          | ": 200"           | ": -1"           | "must be at least 0"
  loosening         | ": 5\}"           | ": 15\}"         | "allow no more than it"
  over_100_percent  | "2.5"             | "101"            | "must be 0 to 100"
  repeated_meal     | `"fish", "vegan"` | `"fish", "fish"` | "appears twice"
  repeated_function | `"Brunch":`       | `"Dinner":`      | "appears twice"
}

test "invalid input gives no report" with scenarios {
  mistake = each(Mistake.all)
  with_tool(() => {
    run = run_command(thursday, input: demo.replace(mistake.right, mistake.wrong))
    expect run.exit_code == 2 and run.stdout == "" and run.stderr.contains(mistake.message)
  })
}

test "a missing file or a wrong time exits with 2" with scenarios {
  with_tool(() => {
    expect run_command("x")
      == CommandResult { exit_code: 2, stderr: "banquet: \"x\": no such file or folder\n" }
    expect run_command("wedding.json --at noon").exit_code == 2
  })
}

test "a reader that goes away ends the tool with 141" with scenarios {
  with_tool(() => {
    process = start_command("wedding.json")
    process.close_output()
    expect process.wait_for_exit(1m) == 141
  })
}
