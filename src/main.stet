// Reads a cancellation from a JSON file, and prints the assessment of its claim.
import cli
import io
import json
import system
import ./cancellation { Cancellation }
import ./liability { assess }
import ./statement { statement_of }

// Checks a supplier's claim after a forecast was cut. Prints the justified payment, and the
// rejected quantities part by part.
data Options {
  file: cli.FileOrDash,  // the cancellation as JSON, or - for standard input
  as_json: Bool,         // print JSON in place of tables
}

Options is cli.Cli { file as "FILE", as_json as "--json" }

fn main() -> u8 {
  options = cli.read<Options>("liability") catch e { return cli.report(e) }
  input = io.reader_or_stdin(options.file.path()).read_all() catch e { return report(2, "{e}") }

  // A misspelled field is refused, since skipping one such as "paid_before" would raise the
  // payment.
  cancellation = json.decode_strict<Cancellation>(input) catch e { return report(1, "{e}") }
  assessment = assess(cancellation) catch problem { return report(1, "{problem}") }

  output = if options.as_json {
    json.pretty(json.encode(assessment)) + "\n"
  } else {
    statement_of(assessment)
  }

  io.write_stdout(output) catch e { return report(3, "the output is incomplete: {e}") }
  0
}

fn report(exit_code: u8, message: Str) -> u8 {
  io.report(exit_code, "liability: {system.unquoted_line(message)}")
}
