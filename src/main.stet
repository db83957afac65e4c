import cli
import io
import system
import ./program

// Tells a housing program how many rent vouchers it can safely issue each month.
data Options { file: cli.File }

Options is cli.Cli { file as "FILE" }

fn refuse(message: Str) -> u8 { io.report(2, "vouchers: {system.unquoted_line(message)}") }

fn main() -> u8 {
  options = cli.read<Options>("vouchers") catch e { return cli.report(e) }
  source = io.read(options.file.path()) catch e { return refuse("{e}") }
  entered = program.parse(source) catch e { return refuse("{options.file.text()}: {e}") }
  Console.print("{entered.housed} of {entered.vouchers} vouchers are housed")
  0
}
