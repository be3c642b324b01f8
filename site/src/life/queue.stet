// The places at a station. The client hangs above the coral, and the queue curls around it, so
// that everyone who waits has a view.
import shading { Vec2, direction, vec2 }

// A fish joins a queue once it's this near the station's center, and loses its place beyond
// `sight`.
pub const arrival: F32 = 23
pub const sight: F32 = 34

// The number of places in one turn around the coral.
const turn: F32 = 11

pub fn center(foot: Vec2) -> Vec2 { foot - vec2(0, 6) }

pub fn stage(foot: Vec2) -> Vec2 { foot - vec2(0, 15.5) }

// A queue that's too long for one turn doubles back in a wider one.
pub fn place(foot: Vec2, rank: Int) -> Vec2 {
  lap = (F32(rank) / turn).floor()
  along = F32(rank) - lap * turn
  around = if lap.floor_mod(2) == 0 { along } else { turn - 1.5 - along }
  center(foot) + direction(around * 0.445 - 0.65) * (vec2(17.5, 12.5) + min(lap, 2.0) * 5.5)
}

// Where a fish heads until it has joined. The far places in a long queue lie beyond `arrival`, so
// it comes in close first.
pub fn entrance(foot: Vec2, rank: Int) -> Vec2 {
  offset = place(foot, rank) - center(foot)
  if offset.length() < arrival - 1 { return place(foot, rank) }
  center(foot) + offset.normalize_or_zero() * (arrival - 1)
}
