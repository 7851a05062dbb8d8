// A function that's given by points and joins them with straight lines. It's level before the
// first point and after the last.
import ./beam { lanes }

data Piece { from: F32, value: F32, slope: F32 }

pub type Polyline { first_value: F32, pieces: List<Piece> }

// The points are (x, y), in order of x.
pub fn Polyline.new(points: [(Int, Int)]) -> Polyline {
  require points.size > 0

  var pieces = List<Piece>()
  for i, (x, y) in points {
    slope = if points.get(i + 1) is some(next) { F64(next.1 - y) / F64(next.0 - x) } else { 0.0 }
    pieces.push(Piece { from: F32(x), value: F32(y), slope: F32(slope) })
  }

  Polyline { first_value: F32(points[0].1), pieces }
}

// There are only a few pieces, so trying each in every lane is quicker than a search.
pub inline fn Polyline.at(self, xs: [F32; lanes]) -> [F32; lanes] {
  claim every k in 0..lanes { identical(result[k], @value_at(xs[k])) }

  var ys = [@first_value; lanes]
  for piece in @pieces {
    for k in 0..lanes {
      past = xs[k] - piece.from
      ys[k] = if past >= 0.0 { piece.value + past * piece.slope } else { ys[k] }
    }
  }

  ys
}

pub spec fn Polyline.value_at(self, x: F32) -> F32 { @value_by(@pieces.size, x) }

// The value that the first `count` pieces give.
spec fn Polyline.value_by(self, count: Int, x: F32) -> F32 {
  if count <= 0 or count > @pieces.size { return @first_value }

  piece = @pieces[count - 1]
  if x - piece.from >= 0.0 { piece.value_at(x) } else { @value_by(count - 1, x) }
}

fn Piece.value_at(self, x: F32) -> F32 { @value + (x - @from) * @slope }

test "it joins its points, and is level beyond them" {
  line = Polyline([(2, 10), (4, 20), (8, 0)])
  expect line.at([0.0, 2.0, 3.0, 4.0, 5.0, 7.0, 8.0, 9.0, 1e7, 0.0, 0.0, 0.0, 0.0, 0.0, 0.0, 3.5])
    == [10.0, 10.0, 15.0, 20.0, 15.0, 5.0, 0.0, 0.0, 0.0, 10.0, 10.0, 10.0, 10.0, 10.0, 10.0, 17.5]
}
