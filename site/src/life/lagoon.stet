// The lagoon's shape and clock.
//
// It's seen from a slant, with sand below the horizon and open water above. It has the same area
// in any window, and a small fish is about six units long. Things that stay put are kept as a
// `spot`, which runs from (0, 0) to (1, 1) across the window, so they survive a change of its
// shape.
import shading { Vec2, sqrt, vec2 }

pub const steps_a_second = 60
pub const step_seconds: F32 = 1.0 / 60.0

// How often a fish makes up its mind.
pub const thoughts_a_second = 4

// How far down the window the sand begins.
pub const horizon: F32 = 0.27

const area: F32 = 176.0 * 110.0

pub data Lagoon { size: Vec2 }

// `aspect` is the window's width over its height.
pub fn Lagoon.new(aspect: F32 = 1.6) -> Lagoon {
  Lagoon { size: vec2(aspect, 1) * sqrt(area / aspect) }
}

pub fn Lagoon.place(self, spot: Vec2) -> Vec2 { spot * @size }
