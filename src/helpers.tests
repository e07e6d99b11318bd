// Models and limits for the tests of several modules.
import ./model { Model }
import ./setup { Limits }
import ./space { Point }

// Writes a model's text, with the symbol that `symbol_at` gives for each cube.
pub fn model_text(x: Int, y: Int, z: Int, symbol_at: fn(Point) -> Str) -> Text {
  var text = ""
  for layer in 0..z {
    for row in reverse 0..y {
      for column in 0..x { text.add(symbol_at(Point { x: column, y: row, z: layer })) }
      text.add("\n")
    }

    text.add("\n")
  }

  text
}

pub fn solid(x: Int, y: Int, z: Int) -> Model { model.parse(model_text(x, y, z, _ => "#")) }

// A peg and its wall take up 3 by 3 cubes, and go 3 deep.
pub fn small_pegs(x: Int, y: Int, z: Int) -> Limits {
  Limits { printer: Point { x, y, z }, peg_width: 1, peg_length: 2, wall: 1 }
}
