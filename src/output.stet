// The files that go in the output folder.
import ./check { Approved }
import ./grid { Grid }
import ./model { Cell }
import ./preview
import ./report
import ./space { Block, origin }
import ./stl

// A piece's cubes, with its pegs and without its holes, as they stand in the printer.
fn as_printed(approved: Approved, index: Int) -> Grid<Cell> {
  piece = approved.plan.pieces[index]
  way = piece.pose.orientation
  var cells =
    grid.blank(Block { low: origin, high: way.turned_size(piece.bounds.size()) }, Cell.empty)
  piece.bounds.each(cube => {
    if approved.plan.owner(cube) != index { return }
    cells.set(way.turned_cube(cube, piece.bounds), approved.model.cells.at(cube))
  })

  cells
}

// Passes each file's name and contents to `save`.
pub fn each_file<E>(approved: Approved, save: fn(Str, [u8]) fails E) {
  count = approved.plan.pieces.size
  for index in 0..count {
    name = "piece-{(index + 1).zero_pad("{count}".size)}"
    save("{name}.stl", stl.file(approved, index))
    save("{name}.txt", model.layers_text(as_printed(approved, index)))
  }

  save("preview.svg", preview.svg(approved))

  // The plan goes last, so that a folder that has it is complete.
  save("plan.txt", report.text(approved))
}
