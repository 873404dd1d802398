// Divides a rectangle into parts whose areas follow some weights, as square as whole cells allow.
//
// As in the squarified treemap of Bruls, Huizing and van Wijk, the largest parts go in a strip
// along one side, and the rest is divided in the same way. Cells are too coarse to round afterward,
// so a strip is judged as it would be drawn. Floats only choose among cuts, so they can't leave a
// gap.
import ./rect { Axis, Rect, cell_aspect }

// How much a true size counts against a good shape. At 4, an area that's a fifth off is as bad as
// a part that's twice as long as it's wide.
const size_priority = 4

// The first `count` weights go before `at`, and the others after it.
type Cut { axis: Axis, at: Size, count: Size }

// Returns a part for each weight. The weights should be above 0, with the largest first.
pub fn divide(area: Rect, weights: [F64]) -> List<Rect> {
  proved require 1 <= weights.size <= area.width * area.height
  claim rect.fill(result, area)
  claim result.size == weights.size
  claim every part in result { part.width > 0 and part.height > 0 }

  if weights.size == 1 { return [area] }
  cut = best_cut(area, weights)
  (strip, rest) = area.cut(cut.axis, cut.at)
  divide(strip, weights[..cut.count]) + divide(rest, weights[cut.count..])
}

// Returns whether both sides get a weight, and a cell for each of their weights.
fn Cut.fits(self, area: Rect, total_count: Size) -> Bool {
  breadth = area.breadth(@axis)
  0 < @at < area.length(@axis)
    and 0 < @count <= @at * breadth
    and 0 < total_count - @count <= (area.length(@axis) - @at) * breadth
}

fn best_cut(area: Rect, weights: [F64]) -> Cut {
  proved require 2 <= weights.size <= area.width * area.height
  claim result.fits(area, weights.size)

  total = weights.sum()
  var best = thinnest_cut(area, weights.size), lowest_cost = F64.infinity(), in_strip = 0.0
  for count in 1..weights.size {
    invariant best.fits(area, weights.size)

    in_strip += weights[count - 1]
    share = in_strip / total
    for axis in Axis.all {
      invariant best.fits(area, weights.size)

      length = area.length(axis)
      if length < 2 { continue }
      cut = Cut { axis, at: (share * F64(length)).round().to_int_clamped(1, length - 1), count }
      if not cut.fits(area, weights.size) { continue }

      cost = cut.stretch(area, weights, in_strip) * cut.size_error(area, share).powi(size_priority)
      if cost < lowest_cost { (best, lowest_cost) = (cut, cost) }
    }
  }

  best
}

// A cut that's always possible, for an area so crowded that no fair one is.
fn thinnest_cut(area: Rect, total_count: Size) -> Cut {
  proved require 2 <= total_count <= area.width * area.height
  claim result.fits(area, total_count)

  axis: Axis = if area.width > 1 { :across } else { :down }
  Cut { axis, at: 1, count: min(area.breadth(axis), total_count - 1) }
}

// Returns the factor by which rounding changes the area on the side that it changes more.
fn Cut.size_error(self, area: Rect, share: F64) -> F64 {
  drawn = F64(@at) / F64(area.length(@axis))
  max(ratio(drawn, share), ratio(1.0 - drawn, 1.0 - share))
}

// Returns how far from square the worst part would look, where 1 is a square.
fn Cut.stretch(self, area: Rect, weights: [F64], in_strip: F64) -> F64 {
  (along, against) = if @axis is :across { (1, cell_aspect) } else { (cell_aspect, 1) }
  thickness = F64(@at * along)
  left_over = F64((area.length(@axis) - @at) * along)
  breadth = F64(area.breadth(@axis) * against)

  largest = ratio(thickness, breadth * weights[0] / in_strip)
  smallest = ratio(thickness, breadth * weights[@count - 1] / in_strip)

  // The rest is assumed to divide well, unless it's too thin to.
  rest = ratio(left_over, breadth) / F64(weights.size - @count)
  max(max(largest, smallest), rest)
}

fn ratio(a: F64, b: F64) -> F64 { max(a / b, b / a) }
