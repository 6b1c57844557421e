// Small generated functions, and a plain model of what they give.

import piecewise { Cut, Fraction, Line, Piece, Piecewise, Stretch }

// The numbers are few and small, so that lines often meet, and often land on a breakpoint.
pub type Slope = Int where -2 <= it <= 4  // This counts halves.
pub type Height = Int where -3 <= it <= 3

// What a function does in one cell. `same` and `corner` carry on from the last line that was used.
pub type Stroke = same | corner(Slope) | jump(Slope, Height) | gap

// The number line has nine cells: below -2, -2 itself, between -2 and -1, and so on to above 1.
pub type Sketch { pub strokes: [Stroke; 9] }

// The line in each cell.
fn Sketch.lines(self) -> List<Line?> {
  var lines = List<Line?>(), line = Line { slope: Fraction(1), intercept: Fraction(0) }
  for cell, stroke in @strokes {
    x = Fraction((cell + 1) / 2 - 3)
    match stroke {
      :corner(slope) => line = Line.through(x, line.at(x), Fraction(slope, 2))
      :jump(slope, height) => line = Line.through(x, Fraction(height), Fraction(slope, 2))
      :same | :gap => {}
    }

    lines.push(if stroke is :gap { none } else { line })
  }

  lines
}

// The model, which knows nothing of cuts or pieces.
pub data Model { lines: List<Line?> }

pub fn Sketch.model(self) -> Model { Model { lines: @lines() } }

pub fn Model.at(self, x: Fraction) -> Fraction? {
  var cell = 0
  for breakpoint in -2..=1 { cell += x.compare(Fraction(breakpoint)) + 1 }
  line = try @lines[cell]
  line.slope.mul(x).add(line.intercept)
}

// A piece for each cell that has a line.
pub fn Sketch.pieces(self) -> List<Piece> {
  var pieces = List<Piece>()
  for cell, found in @lines() {
    line = found else continue
    stretch = Stretch.between(cell_start(cell), cell_start(cell + 1)) else panic("empty cell")
    pieces.push(Piece { stretch, line })
  }

  pieces
}

pub fn Sketch.function(self) -> Piecewise {
  Piecewise(@pieces()) catch _ { panic("the cells overlap") }
}

fn cell_start(cell: Int) -> Cut {
  if cell == 0 { return :minus_infinity }
  if cell == 9 { return :plus_infinity }
  x = Fraction((cell - 1) / 2 - 2)
  if cell % 2 == 1 { :just_below(x) } else { :just_above(x) }
}

// Inputs to try: a grid, and each end of these stretches with a number just to either side of it.
pub fn probes(stretches: [Stretch]) -> List<Fraction> {
  var found = Set.of(List.filled_by(13, i => Fraction(i - 7, 2)))
  for stretch in stretches {
    for cut in [stretch.from, stretch.to] {
      x = cut.number() else continue
      for step in -1..=1 { found.add(x.add(Fraction(step, 1000))) }
    }
  }

  found.keys()
}

pub fn probes_for(function: Piecewise) -> List<Fraction> {
  probes(function.pieces.map(piece => piece.stretch))
}
