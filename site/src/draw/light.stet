// The light in the lagoon. Everything is shaded by it, which makes the parts look like one place.
import shading { Rgb, Vec2, exp, noise, rgb, smoothstep, vec2 }
import ../life/lagoon { horizon }

// `size` is the lagoon's, and `blur` is the width of a pixel in the same units.
pub data Light { time: F32, size: Vec2, blur: F32, sun: Rgb, water: Rgb }

pub fn Light.new(time: F32, size: Vec2, blur: F32) -> Light {
  Light { time, size, blur, sun: rgb(1, 1, 0.96), water: rgb(0.004, 0.17, 0.36) }
}

// The color of the open water behind a place.
pub fn Light.haze(self, at: Vec2) -> Rgb {
  spot = at / @size
  glare = exp(-((spot - vec2(0.56, -0.1)) * vec2(2.6, 4.2)).length())
  @water * (0.62 + glare * 1.5) + @sun * rgb(0.16, 0.75, 0.6) * (glare * glare * 1.5)
}

// How a surface of this color looks when it stands at `foot`. The far ones fade into the water.
pub fn Light.shade(self, color: Rgb, foot: Vec2) -> Rgb {
  clarity = 1 - exp(min(horizon - 0.02 - foot.y / @size.y, 0.0) * 7.5)
  @haze(foot).mix(color * @sun, clarity)
}

// The sunbeams that slant down in front of everything.
pub fn Light.beams(self, at: Vec2) -> Rgb {
  slant = (at.x - @size.x * 0.62) / (at.y + 75)
  streaks = noise(vec2(slant * 8, @time * 0.13)) * noise(vec2(slant * 23, @time * 0.3 + 7))
  fading = smoothstep(0.85, -0.1, at.y / @size.y) * exp(-slant * slant * 1.6)
  @sun * rgb(0.16, 0.66, 0.72) * (streaks * streaks * fading * 0.55)
}
