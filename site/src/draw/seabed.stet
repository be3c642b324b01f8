// The backdrop: rippled sand, far ridges of reef, and the underside of the waves.
import shading { Rgb, Vec2, exp, mix, noise, rgb, saturate, sin, smoothstep, vec2 }
import ../life/lagoon { horizon }
import ./light { Light }
import ./shapes { cells, cover }

pub fn color_at(at: Vec2, light: Light) -> Rgb {
  shore = light.size.y * horizon
  if at.y > shore + 5 { return sand(at, light) }
  if at.y < shore - 1 { return open_water(at, light) }
  open_water(at, light).mix(sand(at, light), smoothstep(shore - 1, shore + 5, at.y))
}

fn sand(at: Vec2, light: Light) -> Rgb {
  // Patterns are laid out on the ground, so that they shrink toward the horizon.
  depth = light.size.y * (1 - horizon)
  distance = 1 / mix(0.34, 1, 1 - (light.size.y - at.y) / depth)
  ground = vec2((at.x - light.size.x / 2) * distance, distance * depth * 1.7)

  dunes = noise(ground * 0.035) * 0.7 + noise(ground * 0.11) * 0.3
  ripples = sin(ground.y * 1.5 + ground.x * 0.35 + dunes * 22)
  grain = noise(at * 5) * 0.08
  color = rgb(0.004, 0.14, 0.25).mix(rgb(0.035, 0.31, 0.36), smoothstep(0.05, 0.95, dunes))
  lit = color * (0.92 + ripples * 0.06 + grain)
    + rgb(0.14, 0.5, 0.42) * caustics(ground, light.time)
  light.shade(lit, at)
}

// The net of bright lines that the waves focus onto the sand.
fn caustics(ground: Vec2, time: F32) -> F32 {
  wobble = vec2(sin(ground.y * 0.33 + time * 0.9), sin(ground.x * 0.29 - time * 0.7)) * 0.17
  nearest = cells(ground * 0.1 + wobble, time * 0.6)
  patches = smoothstep(0.15, 0.9, noise(ground * 0.025 + vec2(time * 0.06, 3)))
  (exp((nearest.x - nearest.y) * 11) * 0.6 + 0.15) * nearest.x * nearest.x * (0.25 + patches * 1.1)
}

fn open_water(at: Vec2, light: Light) -> Rgb {
  shore = light.size.y * horizon
  var color = light.haze(at) + waves(at, light)
  for k in 0..3 {
    nearness = F32(k)
    hills = noise(vec2(at.x * (0.022 + nearness * 0.009), nearness * 7 + 2.5))
    knobs = noise(vec2(at.x * 0.3, at.y * 0.35 + nearness * 9)) * 2.6 + noise(at * 1.1) * 0.9
    top = shore + 2 + nearness - hills * (17 - nearness * 4) - knobs
    mist = saturate((shore + 4 - at.y) / 11)
    color = color.mix(light.water * 0.42, cover(top - at.y, 0.9 - nearness * 0.25) * mist * 0.36)
  }

  color
}

fn waves(at: Vec2, light: Light) -> Rgb {
  distance = 22 / max(22 - at.y, 1.0)
  surface = vec2((at.x - light.size.x / 2) * distance * 0.09, distance * 7)
  swell = noise(surface + light.time * 0.25) - noise(surface * 1.4 - vec2(light.time * 0.2, 5))
  light.haze(at) * (exp(-swell.abs() * 9) * smoothstep(15, -4, at.y) * 0.75)
}
