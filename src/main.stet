// banquet [FILE] [--at TIME]
//
// Exits with 1 if an entry was refused, 2 if the input can't be used, and 3 if output was lost.
import banquet { Refusal }
import cli
import io
import time
import ./event_file { EventFile }
import ./report

// Replays an event's guest counts, and prints the binding numbers for each function.
data Options {
  file: cli.File?,      // the plan and the log, as JSON (default: standard input)
  at: time.Timestamp?,  // report as of this time, such as 2027-06-10T09:00:00Z (default: now)
}

Options is cli.Cli { file as "FILE", at as "--at TIME" }

fn read_event(file: cli.File?) -> EventFile {
  event_file.decode(io.reader_or_stdin(file?.path()).read_all())
}

// Returns the exit code.
fn report_refusal(index: Size, reason: Refusal) -> u8 {
  claim io.report(1, "banquet: log[{index}] was refused: {reason}") called
  claim io.report.calls.size == 1

  io.report(1, "banquet: log[{index}] was refused: {reason}")
}

fn main() -> u8 {
  // Every refused entry is reported, and no other. This also covers the loop in `banquet.replay`,
  // which can't make claims about its calls of a closure.
  claim before report_refusal(index) {
    any read_event(_) returned input { banquet.is_refused(input.plan, input.log, index) }
  }

  claim after read_event(_) returned input {
    every index in 0..input.log.size {
      not banquet.is_refused(input.plan, input.log, index) or report_refusal(index) called
    }
  }

  options = cli.read<Options>("banquet") catch e { return cli.report(e) }
  input = read_event(options.file) catch e { return io.report(2, "banquet: {e}") }
  as_of = options.at?.moment() else Clock.now()

  var exit_code: u8 = 0
  statuses = banquet.replay(input.plan, input.log, as_of, (index, reason) => {
    exit_code = report_refusal(index, reason)
  })

  prove every index in 0..input.log.size {
    not banquet.is_refused(input.plan, input.log, index) or report_refusal(index) called
  }

  io.with_stdout(add => add(report.render(statuses, as_of, input.plan.calendar))) catch e {
    return io.report(3, "banquet: output was lost: {e}")
  }

  exit_code
}
