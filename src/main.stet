// The command: reads a weather history, and runs the hygrometer through it.
import cli
import io
import system
import ./weather

// Runs a simulated chilled mirror hygrometer through the weather in FILE, or on standard input.
// Each line has a time (H:MM), the air's temperature (Celsius), its humidity (percent) and how fast
// dirt gathers (percent a day), as in "6:00 -12.5 80 5".
data Options { file: cli.FileOrDash? }

Options is cli.Cli { file as "FILE" }

fn complain(exit_code: u8, message: Str) -> u8 {
  io.report(exit_code, "hygrometer: {system.unquoted_line(message)}")
}

fn main() -> u8 {
  options = cli.read<Options>("hygrometer") catch e { return cli.report(e) }
  text = io.reader_or_stdin(options.file?.path()).read_all() catch e { return complain(2, "{e}") }
  history = weather.parse(text) catch e { return complain(1, e.text()) }
  Console.print("# {history.seconds()} s")
  0
}
