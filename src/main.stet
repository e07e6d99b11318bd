// The command line and the files. Nothing else in the program uses a port.
import cli
import io
import system
import ./check { Approved }
import ./model
import ./output
import ./places { Seam }
import ./plan { Plan }
import ./planner
import ./report
import ./search { Tries }
import ./setup { Gap, Length, PrinterSize, Setup }
import ./space { Block }
import ./turns { NoSuchPiece, TooLarge, Turn }

// No file is ever replaced or removed: the only way to write one fails if its name is taken.
claim never uses files except [files.read, io.make_folders, io.lock, io.save_new]

// Divides a sculpture into pieces that fit a small 3D printer. MODEL has the sculpture's layers
// from the bottom up, with a blank line between them: # is a cube, * is a cube that no seam may
// touch, and . is a gap. All lengths are in millimeters.
data Options {
  model: cli.File,
  printer: PrinterSize,  // the printer's width, depth and height, as in 120x120x150
  out: cli.File?,  // a new or empty folder for the pieces; without it, the plan is only printed
  cube: Length = 1,  // the side of one cube
  peg_width: Length = 4,  // the side of a square peg hole
  peg_length: Length = 6,  // the depth of a peg hole
  wall: Length = 2,  // the thinnest wall that a hole may leave
  clearance: Gap = 0.15,  // the gap between a peg and each side of its hole
  tries: Tries?,  // how many other cuts to try in place of each one (up to 16 by default)
  seam: List<Text>,  // a plane to cut, as in z=196, or some of one, as in z=196,x=80-176
  protect: List<Text>,  // a box whose surface no seam may touch, as in x=80-176,z=264-360
  up: List<Text>,  // a piece and the side to print it with facing up, as in 8=top
}

Options is cli.Cli {
  model as "MODEL",
  printer as "--printer WxDxH",
  out as "-o --out FOLDER",
  cube as "--cube MM",
  peg_width as "--peg-width MM",
  peg_length as "--peg-length MM",
  wall as "--wall MM",
  seam as "--seam PLANE",
  protect as "--protect BOX",
  up as "--up PIECE=SIDE"
}

fn Options.setup(self) -> Setup {
  Setup {
    printer: @printer,
    cube: @cube,
    peg_width: @peg_width,
    peg_length: @peg_length,
    wall: @wall,
    clearance: @clearance,
  }
}

type Failure = no_plan(Text) | bad_input(Text) | write_failed(Text)

fn read_model(file: cli.File) -> model.Model {
  text = io.read_text(file.path()) catch e { fail Failure.bad_input("{e}") }
  model.parse(text) catch e { fail Failure.bad_input("{file.text()}: {e.message()}") }
}

fn read_box(typed: Str, chosen: Setup, sculpture: model.Model) -> Block {
  places.read_box(typed, chosen.cube, sculpture) catch e {
    fail Failure.bad_input("--protect {typed}: {e.message}")
  }
}

fn read_seam(typed: Str, chosen: Setup, sculpture: model.Model) -> Seam {
  places.read_seam(typed, chosen.cube, sculpture) catch e {
    fail Failure.bad_input("--seam {typed}: {e.message}")
  }
}

fn read_turns(all_typed: [Text]) -> List<Turn> {
  var found = List<Turn>()
  for typed in all_typed {
    turn = turns.read_turn(typed, found) catch e {
      fail Failure.bad_input("--up {typed}: {e.message}")
    }

    found.push(turn)
  }

  found
}

fn turn_pieces(edit plan: Plan, wanted: [Turn], chosen: Setup) {
  turns.turn_pieces(edit plan, wanted, chosen.limits().printer) catch e {
    match e {
      NoSuchPiece(missing) => fail Failure.bad_input(
        "--up {missing.typed}: there's no such piece, in a plan of {plan.pieces.size.with_noun("piece")}"
      )
      TooLarge(large) => fail Failure.no_plan(
        "--up {large.typed}: the piece wouldn't fit the printer that way. Sides that can be up: {large.sides.map(side => side.name).join(", ")}"
      )
    }
  }
}

fn find_plan(
  take sculpture: model.Model,
  seams: [Seam],
  wanted: [Turn],
  chosen: Setup,
  tries: Tries?,
) -> Approved {
  claim if succeeds { turns.follows(result.plan, wanted) }
  claim if succeeds {
    last planner.make_plan returned found and turns.only_turns(result.plan, found, wanted)
  }

  var plan = planner.make_plan(sculpture, chosen.limits(), tries, seams) catch reason {
    fail Failure.no_plan(report.refusal(reason, chosen))
  }

  turn_pieces(edit plan, wanted, chosen)
  check.approve(plan, sculpture, chosen, seams) catch rule {
    panic("the search made a plan that breaks the rule that {rule.description}")
  }
}

// Pieces from two plans mustn't end up together, since they wouldn't fit each other.
fn require_empty(folder: cli.File) {
  names = io.list_names(folder.path()) catch e {
    if e.reason is :missing { return }
    fail Failure.bad_input("{e}")
  }

  if not names.is_empty() {
    fail Failure.bad_input("{folder.text()}: the folder isn't empty")
  }
}

fn save(approved: Approved, folder: cli.File) {
  path = folder.path()
  io.make_folders(path)

  // Another run may have filled the folder during the search.
  _lock = io.lock("{path}/")
  require_empty(folder)
  output.each_file(approved, (name, contents) => io.save_new("{path}/{name}", contents))
}

fn run(options: Options) {
  chosen = options.setup()
  if chosen.problem() is some(problem) { fail Failure.bad_input("{problem.message}") }
  if options.out is some(folder) { require_empty(folder) }
  var sculpture = read_model(options.model)
  for typed in options.protect { sculpture.protect(read_box(typed, chosen, sculpture)) }
  seams = options.seam.map(typed => read_seam(typed, chosen, sculpture))
  approved = find_plan(sculpture, seams, read_turns(options.up), chosen, options.tries)
  if options.out is some(folder) {
    save(approved, folder) catch io.Error(e) {
      fail Failure.write_failed("the output is incomplete: {e}")
    }
  }

  io.with_stdout(add => add(report.text(approved))) catch e {
    fail Failure.write_failed("the output is incomplete: {e}")
  }
}

fn complain(exit_code: u8, message: Str) -> u8 {
  io.report(exit_code, "sculpt-split: {system.unquoted_line(message)}")
}

fn main() -> u8 {
  options = cli.read<Options>("sculpt-split") catch e { return cli.report(e) }
  run(options) catch failure {
    return match failure {
      :no_plan(message) => complain(1, message)
      :bad_input(message) => complain(2, message)
      :write_failed(message) => complain(3, message)
    }
  }

  0
}
