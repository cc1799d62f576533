// Places on the gravel. x runs from left to right, and y from the caves' doorsteps to the front
// glass.

pub const width = 1200
pub const depth = 200
const margin = 70

pub data Spot { x: Int where 0 <= it <= width, y: Int where 0 <= it <= depth }

// The nearest spot to a point that leaves a crayfish clear of the glass.
pub fn nearest_spot(x: Int, y: Int) -> Spot {
  Spot { x: x.clamp(margin, width - margin), y: y.clamp(0, depth) }
}

pub fn Spot.distance_to(self, other: Spot) -> Int {
  (across, down) = (other.x - @x, other.y - @y)
  F64(across * across + down * down).sqrt().round().to_int_clamped(0, width + depth)
}

pub fn Spot.step_toward(self, goal: Spot, stride: Int) -> Spot {
  distance = @distance_to(goal)
  if distance <= stride { return goal }
  nearest_spot(@x + (goal.x - @x) * stride / distance, @y + (goal.y - @y) * stride / distance)
}

test "a walker always arrives, however short its stride" (from: Spot, to: Spot) {
  goal = nearest_spot(to.x, to.y)
  var spot = from
  for _ in 0..1000 { spot = spot.step_toward(goal, 3) }
  expect spot == goal
}

test "every distance on the gravel is the nearest whole number to the true one" {
  for x in 0..=width {
    for y in 0..=depth {
      doubled = 2 * Spot { x: 0, y: 0 }.distance_to(Spot { x, y })
      expect max(doubled - 1, 0).pow(2) <= 4 * (x * x + y * y) < (doubled + 1).pow(2)
    }
  }
}
