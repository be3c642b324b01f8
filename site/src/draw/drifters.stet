// Small life that takes no part in the cleaning. It has no state, since the time alone says where
// each speck is.
import shading { Vec2, direction, fract, modulo, random, rgb, sin, smoothstep, vec2 }
import ../life/home
import ./light { Light }
import ./mark { Mark }

// Two clouds of fry, far off over the ridges.
pub fn fry(light: Light) -> List<Mark> {
  List.filled_by(220, k => {
    (tail, nose) =
      (fry_place(k, light.time, light.size), fry_place(k, light.time + 0.2, light.size))
    flash = smoothstep(0.6, 1, sin(light.time * 0.8 + tail.x * 0.12 + random(k)))
    color = (light.water * 0.3).mix(light.sun * rgb(0.5, 0.9, 1), flash)
    Mark(:ray, tail, 0.24, color, 0.6, span: (nose - tail).normalize_or_zero() * 0.7)
  })
}

fn fry_place(k: Int, time: F32, size: Vec2) -> Vec2 {
  lag = random(k + 1000)
  phase = time * 0.07 + F32(k % 2) * 2.6 - lag * 0.7
  route = vec2(0.5 + sin(phase) * 0.3, 0.15 + sin(phase * 4 + 1) * 0.04) * size
  route + direction(F32(k) + time * 0.3) * (random(k + 2000) * lag * (1 - lag) * 18)
}

// Motes catch the sun by day, and shine by themselves at night.
pub fn motes(light: Light) -> List<Mark> {
  List.filled_by(150, k => {
    drift = vec2(0.002 + random(k + 300) * 0.005, -0.001) * light.time
    at = (vec2(random(k), random(k + 600)) + drift).map(fract) * light.size
    twinkle = 0.6 + sin(light.time * 1.3 + F32(k)) * 0.4
    radius = (0.25 + random(k + 900) * 0.35) * (1 + light.night * 0.6)
    Mark(:glow, at, radius, rgb(0.5, 1.4, 1.6), twinkle * (0.35 + light.night * 0.65))
  })
}

// Now and then a string of bubbles wobbles up from each home.
pub fn bubbles(light: Light) -> List<Mark> {
  var marks = List<Mark>()
  for index, patch in home.all {
    for k in 0..6 {
      age = modulo(light.time + F32(index) * 7.3 - F32(k) * 0.3, 20)
      if age > 6 { continue }
      at = patch.spot * light.size + vec2(sin(age * 3 + F32(k) * 2) * 0.7, -5 - age * 5)
      marks.push(
        Mark(
          :bubble,
          at,
          0.35 + random(k) * 0.45,
          light.sun * rgb(0.5, 1.1, 1.3),
          smoothstep(6, 3, age) * 0.7,
        )
      )
    }
  }

  marks
}
