// The light in the lagoon. Everything is shaded by it, which makes the parts look like one place.
import shading { Rgb, Vec2, exp, fract, noise, rgb, smoothstep, vec2 }
import ../life/lagoon { horizon }

const day_seconds: F32 = 300

// The world's clock reads this at the first sunrise, which is just before the viewer arrives.
const sunrise: F32 = 110

// `size` is the lagoon's, and `blur` is the width of a pixel in the same units. `night` runs from
// 0 to 1, and at night the `sun` is the moon. `glare` is its color where it shines through the
// waves.
pub data Light { time: F32, size: Vec2, blur: F32, night: F32, sun: Rgb, glare: Rgb, water: Rgb }

// The day is long and the night is short.
pub fn Light.new(time: F32, size: Vec2, blur: F32) -> Light {
  hour = fract((time - sunrise) / day_seconds)
  twilight = smoothstep(0.54, 0.64, hour) * smoothstep(1, 0.95, hour)
  night = smoothstep(0.67, 0.75, hour) * smoothstep(0.95, 0.89, hour)
  Light {
    time,
    size,
    blur,
    night,
    sun: rgb(1, 1, 0.96).mix(rgb(1.05, 0.56, 0.66), twilight).mix(rgb(0.1, 0.17, 0.4), night),
    glare: rgb(0.16, 0.75, 0.6)
      .mix(rgb(3.2, 0.95, 0.22), twilight)
      .mix(rgb(0.14, 0.3, 0.55), night),
    water: rgb(0.004, 0.17, 0.36)
      .mix(rgb(0.04, 0.075, 0.27), twilight)
      .mix(rgb(0.003, 0.018, 0.09), night),
  }
}

// The color of the open water behind a place.
pub fn Light.haze(self, at: Vec2) -> Rgb {
  spot = at / @size
  glare = exp(-((spot - vec2(0.56, -0.1)) * vec2(2.6, 4.2)).length())
  @water * (0.62 + glare * 1.5) + @glare * (glare * glare * 1.5)
}

// How a surface of this color looks when it stands at `foot`. The far ones fade into the water, and
// lose their reds first.
pub fn Light.shade(self, color: Rgb, foot: Vec2) -> Rgb {
  clarity = 1 - exp(min(horizon - 0.02 - foot.y / @size.y, 0.0) * 7.5)
  @haze(foot).mix(color * @sun * rgb(min(clarity * 1.35, 1.0), 1, 1), clarity)
}

// The sunbeams that slant down in front of everything.
pub fn Light.beams(self, at: Vec2) -> Rgb {
  slant = (at.x - @size.x * 0.62) / (at.y + 75)
  streaks = noise(vec2(slant * 8, @time * 0.13)) * noise(vec2(slant * 23, @time * 0.3 + 7))
  fading = smoothstep(0.85, -0.1, at.y / @size.y) * exp(-slant * slant * 1.6)
  (@glare.min(rgb(1.2, 0.6, 0.6)) + @water * 0.3) * (streaks * streaks * fading * 0.55)
}
