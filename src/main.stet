// The command: reads a weather history, and runs the hygrometer through it.
import cli
import io
import system
import ./report
import ./station
import ./weather

// Runs a simulated chilled mirror hygrometer through the weather in FILE, or on standard input.
// Each line has a time (H:MM), the air's temperature (Celsius), its humidity (percent) and how fast
// dirt gathers (percent a day), as in "6:00 -12.5 80 5".
data Options {
  file: cli.FileOrDash?,
  interval: report.Interval = 60,  // seconds between printed readings
  is_tracing: Bool,                // print each second's signals, in place of the readings
  seed: u64 = 1,                   // chooses the sensors' noise, and when supercooled water freezes
}

Options is cli.Cli {
  file as "FILE", interval as "--every SECONDS", is_tracing as "--trace"
}

fn print_run(history: weather.History, options: Options, print: fn([u8]) fails io.Error) {
  var logbook = report.Logbook(options.interval)
  print(if options.is_tracing { report.trace_heading } else { report.log_heading })
  totals = station.run(history, options.seed, (second, rig) => {
    if options.is_tracing {
      print(report.trace_line(second, rig))
    } else {
      logbook.record(second.time, second.output.status, line => print(line))
    }
  })

  print(report.summary(totals))
}

fn complain(exit_code: u8, message: Str) -> u8 {
  io.report(exit_code, "hygrometer: {system.unquoted_line(message)}")
}

fn main() -> u8 {
  options = cli.read<Options>("hygrometer") catch e { return cli.report(e) }
  text = io.reader_or_stdin(options.file?.path()).read_all() catch e { return complain(2, "{e}") }
  history = weather.parse(text) catch e { return complain(1, e.text()) }
  io.with_stdout(print => print_run(history, options, print)) catch e {
    return complain(3, "the output is incomplete: {e}")
  }

  0
}
