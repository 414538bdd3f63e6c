import ./angles
import ./kernel
import ./plan { Plan }
import ./reference

test "a piece's times and angles can be unpacked" {
  mount = Mount { lower_axis: :north_south, x_limit: 0, y_limit: 0 }
  rows = Piece.convert("t9 0 1000000\n# gap\nt10 4712389 500000\n", :microradians, mount).rows
  expect rows.unpack_times().map(time => time.utf8_lossy()) == ["t9", "t10"]
  expect rows.unpack_axes().map(axes => (axes.x, axes.y)) == [(0, 570_796), (-1_070_796, 0)]
}

test "a disagreement is reported by its line in the whole track" {
  disagreement = Disagreement {
    target: angles.Target { azimuth: 0, elevation: 0 },
    axes: kernel.Axes { x: 7, y: 8 },
    expected: reference.Angles { x: 0.0, y: 0.0 },
  }

  mount = Mount { lower_axis: :north_south, x_limit: 1_000_000, y_limit: 900_000 }
  var plan = Plan(mount)
  plan.append(Piece.convert("0 9\n0 9\n", :microradians, mount))
  piece = Piece { mount, disagreement: LineDisagreement { line_number: 3, disagreement } }

  expect plan.append(piece) fails LineDisagreement { line_number: 5, .. }
}
