// The command line and the files. Nothing else in the program uses a port.
import cli
import io
import system
import ./model

// Divides a sculpture into pieces that fit a small 3D printer.
data Options { model: cli.File }

Options is cli.Cli { model as "MODEL" }

type Failure = bad_input(Text) | write_failed(Text)

fn read_model(file: cli.File) -> model.Model {
  text = io.read_text(file.path()) catch e { fail Failure.bad_input("{e}") }
  model.parse(text) catch e { fail Failure.bad_input("{file.text()}: {e.message()}") }
}

fn run(options: Options) {
  sculpture = read_model(options.model)
  io.with_stdout(add => add("{sculpture.cube_count.with_noun("cube")}\n")) catch e {
    fail Failure.write_failed("the output is incomplete: {e}")
  }
}

fn report(exit_code: u8, message: Str) -> u8 {
  io.report(exit_code, "sculpt-split: {system.unquoted_line(message)}")
}

fn main() -> u8 {
  options = cli.read<Options>("sculpt-split") catch e { return cli.report(e) }
  run(options) catch failure {
    return match failure {
      :bad_input(message) => report(2, message)
      :write_failed(message) => report(3, message)
    }
  }

  0
}
