// Small tools for shaders. A shape is given by the distance to its outline, which is negative
// inside it. Paint is premultiplied, so that coats of it can be laid over each other.
import shading { Rgb, Rgba, Vec2, floor, fract, mix, saturate, sin, vec2 }

pub fn ellipse(point: Vec2, radii: Vec2) -> F32 {
  scaled = max((point / radii).length(), 0.001)
  (scaled - 1) * scaled / max((point / (radii * radii)).length(), 0.001)
}

// A line with round ends, whose radius changes evenly along it.
pub fn limb(point: Vec2, from: Vec2, to: Vec2, from_radius: F32, to_radius: F32) -> F32 {
  along = saturate((point - from).dot(to - from) / max((to - from).length_squared(), 0.00001))
  (point - from.mix(to, along)).length() - mix(from_radius, to_radius, along)
}

// Joins two shapes, and rounds the corner where they meet.
pub fn blend(a: F32, b: F32, radius: F32) -> F32 {
  overlap = max(radius - (a - b).abs(), 0.0) / radius
  min(a, b) - overlap * overlap * radius / 4
}

// How much of a pixel a shape covers, where the pixel is `blur` wide.
pub fn cover(distance: F32, blur: F32) -> F32 { saturate(0.5 - distance / blur) }

pub fn coat(under: Rgba, color: Rgb, amount: F32) -> Rgba { under.mix(color.opaque(), amount) }

// Two numbers from 0 to 1 that look random, for a cell of a grid.
pub fn scatter(cell: Vec2) -> Vec2 {
  mixed = (cell * vec2(0.1031, 0.1137) + vec2(0.31, 0.17)).map(fract)
  stirred = mixed + mixed.dot(vec2(mixed.y, mixed.x) + 33.33)
  (stirred * (stirred.x + stirred.y)).map(fract)
}

// The distances to the nearest two of a field of points that are about 1 apart. The points wander
// as `phase` grows.
pub fn cells(point: Vec2, phase: F32) -> Vec2 {
  var nearest = vec2(9, 9)
  for k in 0..9 {
    cell = point.map(floor) + vec2(F32(k % 3 - 1), F32(k / 3 - 1))
    distance = (cell + (scatter(cell) * 6.3 + phase).map(sin) * 0.38 + 0.5 - point).length()
    nearest = vec2(min(nearest.x, distance), min(nearest.y, max(nearest.x, distance)))
  }

  nearest
}

// The distance to the nearest of a field of dots. It's cheaper than `cells`, and good up to 0.25.
pub fn dots(point: Vec2) -> F32 {
  (point.map(fract) - scatter(point.map(floor)) * 0.5 - 0.25).length()
}
