// The shapes of the blocks, and where they lie in a column of the mat.
import ./mat { Mat, Move }
import ./places { Place }

pub const column_width = 200
pub const column_height = 220
const margin = 10
const nudge = 8

// No sum needs more than 19 blocks in a column. Any past this many are shown as a number.
pub const most_drawn = 20

// A rod is ten of these long, and a flat is ten rods wide.
const unit = 7
const side = 10 * unit
const depth = 20

// A one is drawn larger than life, so that it can be seen on a phone.
const one_side = 14

pub data Spot { x: Int, y: Int }

pub fn drawn(mat: Mat, place: Place) -> Int { min(mat.remaining.at(place), most_drawn) }

// Where one of a column's `count` blocks lies. Ones and tens are in fives, to be counted at a
// glance.
pub fn spot(place: Place, index: Int, count: Int) -> Spot {
  (group, nth) = (index / 10, index % 10)
  past_five = nth / 5
  match place {
    :ones => Spot { x: 33 + nth % 5 * 30, y: 24 + past_five * 30 + group * 92 }
    :tens => Spot { x: 20 + nth * 16 + past_five * 9, y: margin + group * 92 }
    :hundreds | :thousands => spot_in_pairs(shape(place).width, index, count)
  }
}

// Large blocks lie two to a row, and the rows overlap as much as they have to. Every other row is
// nudged sideways, so that each block's corners show.
fn spot_in_pairs(size: Int, index: Int, count: Int) -> Spot {
  (row, later_rows) = (index / 2, max((count - 1) / 2, 1))
  gap = (column_width - 2 * size - nudge) / 3
  step = min(size + margin, (column_height - size - 2 * margin) / later_rows)
  Spot { x: gap + index % 2 * (size + gap) + row % 2 * nudge, y: margin + row * step }
}

// How far from its spot a block starts out, if `move` has just put it there. The ten pieces of a
// broken block start side by side where that block lay.
pub fn arrival(mat: Mat, move: Move?, place: Place, index: Int) -> Spot {
  home = spot(place, index, drawn(mat, place))
  match move {
    some(:split(source)) if source.smaller() == place => {
      last = min(drawn(mat, source), most_drawn - 1)
      whole = spot(source, last, last + 1)
      piece = piece_offset(place, index - (mat.remaining.at(place) - 10))
      Spot { x: whole.x + piece.x - column_width - home.x, y: whole.y + piece.y - home.y }
    }
    some(:join(_)) => Spot { x: column_width, y: 0 }
    some(:put_back(_, _)) => Spot { x: 0, y: column_height - home.y }
    else => Spot { x: 0, y: 0 }
  }
}

fn piece_offset(place: Place, nth: Int) -> Spot {
  match place {
    :ones => Spot { x: 0, y: nth * unit }
    :tens => Spot { x: nth * unit, y: 0 }
    else => Spot { x: depth - nth * depth / 10, y: nth * depth / 10 }
  }
}

// `outline` and `grooves` are SVG paths. `shade` is the faces that turn away from the light.
pub data Shape { width: Int, height: Int, outline: Text, grooves: Text = "", shade: Text = "" }

pub fn shape(place: Place) -> Shape {
  match place {
    :ones => rectangle(one_side, one_side)
    :tens => Shape { ..rectangle(unit, side), grooves: nine_cuts(n => "M0 {n * unit}h{unit}") }
    :hundreds => Shape {
      ..rectangle(side, side),
      grooves: nine_cuts(n => "M0 {n * unit}h{side}M{n * unit} 0v{side}"),
    }
    :thousands => cube()
  }
}

fn rectangle(width: Int, height: Int) -> Shape {
  Shape { width, height, outline: "M0 0h{width}v{height}H0z" }
}

fn cube() -> Shape {
  slant = depth / 10
  across = nine_cuts(n => "M0 {depth + n * unit}h{side}l{depth} -{depth}")
  down = nine_cuts(n => "M{depth + n * unit} 0l-{depth} {depth}v{side}")
  through = nine_cuts(n => "M{n * slant} {depth - n * slant}h{side}v{side}")
  Shape {
    width: side + depth,
    height: side + depth,
    outline: "M0 {depth}L{depth} 0h{side}v{side}l-{depth} {depth}H0z",
    grooves: across + down + through + "M0 {depth}h{side}",
    shade: "M{side} {depth}l{depth} -{depth}v{side}l-{depth} {depth}z",
  }
}

fn nine_cuts(cut: fn(Int) -> Text) -> Text { List.filled_by(9, n => cut(n + 1)).join("") }
