import random

const screen = Rect { x: 0, y: 0, width: 80, height: 22 }

fn looks(part: Rect) -> F64 { ratio(F64(part.width), F64(part.height * cell_aspect)) }

test "equal weights make squares, allowing for the shape of a cell" {
  parts = divide(Rect { x: 3, y: 1, width: 60, height: 20 }, [1.0; 6])
  expect parts.all(part => part.width == 20 and part.height == 10)
}

test "areas are exact when the cells allow it" {
  parts = divide(Rect { x: 0, y: 0, width: 40, height: 20 }, [4.0, 2.0, 1.0, 1.0])
  expect parts.map(part => part.cells()) == [400, 200, 100, 100]
}

test "a crowded area gives every weight a cell" (width: u8, height: u8, skew: u8) {
  area = Rect { x: 0, y: 0, width: width % 9 + 1, height: height % 9 + 1 }
  weights = List.filled_by(area.cells(), index => F64(index + 1).powi(-Int(skew % 12)))
  expect divide(area, weights).all(part => part.cells() == 1)
}

test "on typical folders, the parts are close to their true sizes and nearly square" {
  var rng = random.new(1), errors = List<F64>(), shapes = List<F64>()
  for _ in 0..200 {
    var weights = List.filled_by(2 + rng.below(30), _ => (rng.float() * 5.0).exp())
    weights.sort_by(weight => -weight)
    weights = weights.filter(weight => weight / weights.sum() >= 0.01)
    for index, part in divide(screen, weights) {
      errors.push(ratio(F64(part.cells()), weights[index] / weights.sum() * F64(screen.cells())))
      shapes.push(looks(part))
    }
  }

  expect errors.sum() / F64(errors.size) < 1.05 and errors.all(error => error < 1.5)
  expect shapes.sum() / F64(shapes.size) < 1.5
}

// The worst shapes are in the last corner, and in parts of under 20 cells, which give up some shape
// for a truer size.
test "any number of equal weights get nearly equal parts, and none is a sliver" {
  count = each(2..=110)
  for part in divide(screen, List.filled(count, 1.0)) {
    expect ratio(F64(part.cells() * count), F64(screen.cells())) < 1.5 and looks(part) < 3.5
  }
}
