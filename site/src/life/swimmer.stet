// How a body moves through the water.
import math { tau }
import shading { Vec2, clamp, direction, mix, modulo, smoothstep, vec2 }
import ./lagoon { step_seconds }

// `facing` runs from -1 (left) to 1 (right) as it turns around, and `pitch` is positive while its
// nose is down. `stroke` is the angle that its tail has reached in its beat.
pub data Swimmer {
  at: Vec2,
  velocity: Vec2 = Vec2.zero(),
  facing: F32 = 1,
  pitch: F32 = 0,
  stroke: F32 = 0,
}

// Moves one step toward a goal. As it slows down there, it turns to look at `interest`.
pub fn Swimmer.swim(edit self, goal: Vec2, top_speed: F32, interest: Vec2, agility: F32 = 3.5) {
  way = goal - @at
  wanted = way.normalize_or_zero() * min(way.length() * agility * 0.6, top_speed)
  @velocity = @velocity.mix(wanted, agility * 1.5 * step_seconds)
  @at += @velocity * step_seconds

  speed = @velocity.length()
  gaze = (interest - @at).normalize_or_zero()
    .mix(@velocity.normalize_or_zero(), smoothstep(4, 10, speed))
  side: F32 = if gaze.x + @facing * 0.08 < 0 { -1 } else { 1 }
  @facing = mix(@facing, side, 9 * step_seconds)
  @pitch = mix(@pitch, clamp(gaze.y * 0.55, -0.5, 0.5), 5 * step_seconds)
  @stroke = modulo(@stroke + (4.5 + speed * 0.6) * step_seconds, tau * 4)
}

// The direction from its tail to its nose. It's shorter while the swimmer is turning around.
pub fn Swimmer.forward(self) -> Vec2 {
  foreshortened = mix(0.3, 1, @facing.abs())
  direction(@pitch * @facing) * foreshortened.copysign(@facing)
}

// The direction from its back to its belly.
pub fn Swimmer.down(self) -> Vec2 { direction(@pitch * @facing).perpendicular() }
