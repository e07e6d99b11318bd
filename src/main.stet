// The command line and the files. Nothing else in the program uses a port.
import cli
import io
import system
import ./check { Approved }
import ./model
import ./planner
import ./report
import ./search { Tries }
import ./setup { Length, PrinterSize, Setup }

// Divides a sculpture into pieces that fit a small 3D printer. MODEL has the sculpture's layers
// from the bottom up, with a blank line between them: # is a cube, * is a cube that no seam may
// touch, and . is a gap. All lengths are in millimeters.
data Options {
  model: cli.File,
  printer: PrinterSize,    // the printer's width, depth and height, as in 120x120x150
  cube: Length = 1,        // the side of one cube
  peg_width: Length = 4,   // the side of a square peg hole
  peg_length: Length = 6,  // the depth of a peg hole
  wall: Length = 2,        // the thinnest wall that a hole may leave
  tries: Tries?,           // how many other cuts to try in place of each one (up to 16 by default)
}

Options is cli.Cli {
  model as "MODEL",
  printer as "--printer WxDxH",
  cube as "--cube MM",
  peg_width as "--peg-width MM",
  peg_length as "--peg-length MM",
  wall as "--wall MM"
}

fn Options.setup(self) -> Setup {
  Setup {
    printer: @printer,
    cube: @cube,
    peg_width: @peg_width,
    peg_length: @peg_length,
    wall: @wall,
    clearance: 0,
  }
}

type Failure = no_plan(Text) | bad_input(Text) | write_failed(Text)

fn read_model(file: cli.File) -> model.Model {
  text = io.read_text(file.path()) catch e { fail Failure.bad_input("{e}") }
  model.parse(text) catch e { fail Failure.bad_input("{file.text()}: {e.message()}") }
}

fn find_plan(take sculpture: model.Model, chosen: Setup, tries: Tries?) -> Approved {
  plan = planner.make_plan(sculpture, chosen.limits(), tries) catch reason {
    fail Failure.no_plan(report.refusal(reason, chosen))
  }

  check.approve(plan, sculpture, chosen) catch rule {
    panic("the search made a plan that breaks the rule that {rule.description}")
  }
}

fn run(options: Options) {
  chosen = options.setup()
  if chosen.problem() is some(problem) { fail Failure.bad_input("{problem.message}") }
  approved = find_plan(read_model(options.model), chosen, options.tries)
  io.with_stdout(add => add(report.text(approved))) catch e {
    fail Failure.write_failed("the output is incomplete: {e}")
  }
}

fn complain(exit_code: u8, message: Str) -> u8 {
  io.report(exit_code, "sculpt-split: {system.unquoted_line(message)}")
}

fn main() -> u8 {
  options = cli.read<Options>("sculpt-split") catch e { return cli.report(e) }
  run(options) catch failure {
    return match failure {
      :no_plan(message) => complain(1, message)
      :bad_input(message) => complain(2, message)
      :write_failed(message) => complain(3, message)
    }
  }

  0
}
