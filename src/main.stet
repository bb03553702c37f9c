// The command: reads a weather history, and runs the hygrometer through it.
import cli
import io
import system
import ./period
import ./report
import ./series
import ./station { BakeInterval }
import ./weather

const default_interval = 60
const default_cover = 50

// Runs a simulated chilled mirror hygrometer through the weather in FILE, or on standard input.
// Each line has a time (H:MM), the air's temperature (Celsius), its humidity (percent) and how fast
// dirt gathers (percent a day), as in "6:00 -12.5 80 5".
data Options {
  file: cli.FileOrDash?,
  interval: report.Interval?,  // seconds between printed readings (60 by default)
  is_tracing: Bool,            // print each second's signals, in place of the readings
  length: period.Length?,      // print a CSV row for each period (60 to 86400, dividing 86400)
  cover: period.Cover?,        // how much of a period has to be dew or frost (50 by default)
  bake_every: BakeInterval?,   // bake at each multiple from 0:00 (3600 to 86400, dividing 86400)
  seed: u64 = 1,               // chooses the sensors' noise, and when supercooled water freezes
}
  where cover is none or length is not none, "--cover needs --csv",
    length is none or (interval is none and not is_tracing),
    "--csv can't be used with --every or --trace"

Options is cli.Cli {
  file as "FILE",
  interval as "--every SECONDS",
  is_tracing as "--trace",
  length as "--csv SECONDS",
  cover as "--cover PERCENT",
  bake_every as "--bake-every SECONDS"
}

fn print_run(history: weather.History, options: Options, print: fn([u8]) fails io.Error) {
  if options.length is some(length) {
    cover = options.cover else default_cover
    print(report.csv_heading)
    return series.run(
      history,
      options.seed,
      length,
      options.bake_every,
      row => print(report.csv_row(row, cover)),
    )
  }

  var logbook = report.Logbook(options.interval else default_interval)
  print(if options.is_tracing { report.trace_heading } else { report.log_heading })
  totals = station.run(history, options.seed, options.bake_every, (second, rig) => {
    if options.is_tracing {
      print(report.trace_line(second, rig))
    } else {
      logbook.record(second.time, second.output.status, line => print(line))
    }
  })

  print(report.summary(totals))
}

fn complain(exit_code: u8, message: Str) -> u8 {
  io.report(exit_code, "hygrometer: {system.unquoted_line(message)}")
}

fn main() -> u8 {
  options = cli.read<Options>("hygrometer") catch e { return cli.report(e) }
  text = io.reader_or_stdin(options.file?.path()).read_all() catch e { return complain(2, "{e}") }
  history = weather.parse(text) catch e { return complain(1, e.text()) }
  io.with_stdout(print => print_run(history, options, print)) catch e {
    return complain(3, "the output is incomplete: {e}")
  }

  0
}
