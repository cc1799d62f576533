// Where things are in the picture of the tank, and how big they are.
import ../rules/cave { Cave }
import ../rules/floor { Spot }
import ./pen { Point, point }

pub const width = 1200.0
pub const height = 680.0

// The canvas has this many pixels for each unit of the picture, which keeps it sharp on most
// screens.
pub const sharpness = 1.5

pub const horizon = 340.0
pub const cave_line = 415.0
const floor_top = 440.0

// The gravel is seen at a slant, so whatever lies on it is shortened by this much from back to
// front.
pub const slant = 0.82

// How much larger labels are drawn when the picture is shown this many pixels wide, so that they're
// never smaller than 12 pixels or so.
pub fn label_zoom(pixels_wide: F64) -> F64 { max(850.0 / max(pixels_wide, 280.0), 1.0) }

pub fn point_of(spot: Spot) -> Point { point(F64(spot.x), floor_top + F64(spot.y)) }

pub fn spot_under(at: Point) -> Spot {
  floor.nearest_spot(at.x.to_int_clamped(), (at.y - floor_top).to_int_clamped())
}

// From the tip of the tail to the tip of the nose.
pub fn body_length(size: F64) -> F64 { 58.0 + 21.0 * size }

pub fn door_width(cave: Cave) -> F64 { 0.42 * body_length(F64(cave.den.doorway)) }
pub fn cave_width(cave: Cave) -> F64 { 2.4 * door_width(cave) }
pub fn cave_foot(cave: Cave) -> Point { point(F64(cave.x), cave_line) }
