// The colors of the map. Labels say everything that colors do, for a terminal that has none.
import extra/tui { Color }
import ./growth
import ./tree { Node }

type Rgb = (u8, u8, u8)

const hues: [Rgb; 6] = [
  (30, 70, 120),
  (25, 95, 80),
  (115, 80, 25),
  (110, 50, 75),
  (70, 95, 35),
  (30, 90, 110),
]

const white: Rgb = (255, 255, 255)
const gray: Rgb = (70, 72, 78)
const slate: Rgb = (42, 44, 50)
const amber: Rgb = (130, 85, 10)
const red: Rgb = (200, 30, 25)
const blue: Rgb = (15, 65, 180)
const violet: Rgb = (110, 25, 160)

pub const ink: Color = :rgb(255, 255, 255)

// With only 16 colors, a lighter tint of a background would come out the same as that background.
pub const border: Color = :rgb(170, 170, 170)

// `family` is the position of the outermost block around the node, and `level` is how many blocks
// are around it.
pub fn background(node: Node, family: Size, level: Size) -> Color {
  color(blend(tint(node, family), white, 0.04 * F64(min(level, 4))))
}

fn tint(node: Node, family: Size) -> Rgb {
  // Only what was read in full and is known to be smaller gets the color of shrinking.
  claim (result == blue)
    == (node.is_complete and node.growth is some(change) and change.is_exact and change.bytes < 0)

  // What couldn't be read looks unknown, and so does a folder around it that wasn't seen to grow.
  claim (result == violet)
    == (node.kind is :unreadable(_)
      or (node.growth is some(change) and not change.is_exact and change.bytes <= 0))

  match growth.trend(node) {
    _ if node.kind is :unreadable(_) => violet
    some(:grew) => blend(amber, red, share_grown(node).sqrt())
    some(:shrank) => blue
    some(:unchanged) => slate
    some(:unknown) => violet
    none => if node.kind is :gathered { gray } else { hues[family % hues.size] }
  }
}

// How much of a node that grew is new, from 0 to 1. So the amount of red follows the growth.
fn share_grown(node: Node) -> F64 {
  F64((node.growth else panic("it hasn't been compared")).bytes) / F64(node.bytes)
}

fn blend(from: Rgb, to: Rgb, amount: F64) -> Rgb {
  (mix(from.0, to.0, amount), mix(from.1, to.1, amount), mix(from.2, to.2, amount))
}

fn mix(from: u8, to: u8, amount: F64) -> u8 {
  u8((F64(from) + (F64(to) - F64(from)) * amount).to_int_clamped(0, 255))
}

fn color(rgb: Rgb) -> Color { :rgb(rgb.0, rgb.1, rgb.2) }
