// The command line.
import cli
import io
import system
import ./fleet { Fleet }
import ./fleet_file
import ./lines { Mistake }

// Checks a fleet file, and prints its turbines.
data Options { file: cli.File }

Options is cli.Cli { file as "FILE" }

fn run(options: Options) {
  var fleet = Fleet {}
  fleet.put_all(fleet_file.parse(io.read_text(options.file.path())))
  io.write_stdout(fleet_file.format(fleet))
}

fn report(message: Str) -> u8 { io.report(1, "ballpark: {system.unquoted_line(message)}") }

fn main() -> u8 {
  options = cli.read<Options>("ballpark") catch e { return cli.report(e) }
  run(options) catch e {
    return match e {
      Mistake(mistake) => report(mistake.message)
      io.Error(error) => report("{error}")
    }
  }

  0
}
