// The shapes of corals, sponges and rocks. Each is painted in a square of its own, where x runs
// from -1 to 1, and y runs up from 0 at its foot.
import shading {
  Quad, Rgb, Rgba, Vec2, direction, noise, rgb, saturate, sin, smoothstep, transparent, vec2, white,
}
import ./light { Light }
import ./shapes { coat, cover, dots, ellipse, limb }

pub type Form = rock | brain | staghorn | fan | tubes | plates | anemone | grass

// `size` is half its width, and `ground` is the place on the sand below it.
pub data Coral { form: Form, foot: Vec2, ground: Vec2, size: F32, color: Rgb, seed: F32 }

pub fn Coral.quad(self) -> Quad { Quad.square(@foot - vec2(0, @size * 0.7), @size * 1.1) }

pub fn Coral.color_at(self, at: Vec2, light: Light) -> Rgba? {
  point = (at - @foot) / @size * vec2(1, -1)
  blur = light.blur / @size
  surge = sin(light.time * 0.9 + @foot.x * 0.06 - point.y * 1.2) * point.y * point.y
  paint = match @form {
    :rock => @rock(point, blur)
    :brain => @brain(point, blur)
    :staghorn => @staghorn(point, blur)
    :fan => @fan(point + vec2(surge * 0.035, 0), blur)
    :tubes => @tubes(point, blur)
    :plates => @plates(point, blur)
    :anemone => @anemone(point + vec2(surge * 0.14, 0), blur, light.time)
    :grass => @grass(point + vec2(surge * 0.1, 0), blur)
  }

  if paint.a < 0.004 { return none }
  dapple = 0.85 + noise(at * 0.3 + light.time * 0.5) * 0.35
  color = paint.rgb() / paint.a * dapple
  fluorescence = color * color * (light.night * smoothstep(0.22, 0.5, @ground.y / light.size.y))
  (light.shade(color, @ground) + fluorescence).opaque() * paint.a
}

// The color of its growing tips and rims, which stays dark on a silhouette.
fn Coral.pale(self) -> Rgb { white * max(@color.r, max(@color.g, @color.b)) }

fn Coral.rock(self, point: Vec2, blur: F32) -> Rgba {
  lumps = noise(point * 3 + @seed)
  relief = lumps - noise(point * 3 + vec2(0, 0.3) + @seed)
  outline = vec2(point.x, max(point.y * 1.1, point.y * -3.4)).length() - 1 + lumps * 0.22
  crust = smoothstep(0.5, 0.62, noise(point * 5 - @seed) * 0.7 + noise(point * 17) * 0.3)
  stone = rgb(0.07, 0.11, 0.24).mix(@color * 0.5, crust * 0.7)
  brightness = 0.45 + saturate(point.y + 0.1) * 1.1 + relief * 0.8 + noise(point * 30) * 0.2
  coat(transparent, stone * brightness, cover(outline, blur * 1.5))
}

fn Coral.brain(self, point: Vec2, blur: F32) -> Rgba {
  dome = vec2(point.x, max(point.y - 0.15, (0.15 - point.y) * 2.4)).length()
  folds = sin(noise(point * (2.6 + dome * dome) + @seed) * 26)
  brightness = (0.75 + folds * 0.25) * (0.6 + point.y * 0.8) * (1.1 - dome * dome * 0.5)
  coat(transparent, @color * brightness, cover(dome - 0.85, blur))
}

// Folding the picture at each fork draws every branch of that level at once.
fn Coral.staghorn(self, point: Vec2, blur: F32) -> Rgba {
  bend = vec2(noise(point * 2.2 + @seed), noise(point * 2.2 - @seed)) - 0.5
  var folded = point + bend * (point.y * 0.3) + vec2(0, 0.2), outline: F32 = 9
  for level in 0..5 {
    (length, radius) = (0.42 - F32(level) * 0.04, 0.09 - F32(level) * 0.011)
    outline = min(outline, limb(folded, Vec2.zero(), vec2(0, length), radius, radius - 0.011))
    folded = vec2(folded.x.abs(), folded.y - length).rotate(direction(0.42))
  }

  tinted =
    (@color * (0.35 + point.y * 0.6)).mix(@pale(), smoothstep(1.05, 1.7, point.length()) * 0.55)
  coat(transparent, tinted * (0.65 - outline * 9), cover(outline, blur))
}

fn Coral.fan(self, point: Vec2, blur: F32) -> Rgba {
  angle = point.x.atan2(point.y + 0.1) + (noise(point * 4 + @seed) - 0.5) * 0.2
  outline = ellipse(point - vec2(0, 0.9), vec2(0.95, 0.8)) + noise(vec2(angle * 7, @seed)) * 0.2
  ribs = smoothstep(0.6, 0.95, sin(angle * if point.length() < 0.85 { 17 } else { 34 }))
  lace = smoothstep(0.2, 0.4, dots(point * 15)) * 0.45 + 0.25
  stem = cover(limb(point, Vec2.zero(), vec2(0, 0.35), 0.05, 0.03), blur)
  brightness = 0.4 + point.y * 0.4 + ribs * 0.25
  coat(transparent, @color * brightness, max(stem, cover(outline, blur) * max(ribs, lace)))
}

fn Coral.tubes(self, point: Vec2, blur: F32) -> Rgba {
  var paint = transparent
  for k in 0..5 {
    lean = sin(F32(k) * 2.4 + @seed)
    top = vec2(lean * 0.58, 1.45 - F32(k) * 0.22)
    wall = limb(point, vec2(lean * 0.2, 0), top, 0.1, 0.19)
    brightness = (0.25 + point.y / top.y * 0.6) * (0.6 - wall * 4) + noise(point * 22) * 0.12
    mouth = ellipse(point - top - vec2(0, 0.07), vec2(0.125, 0.065))
    paint = coat(paint, @color * brightness, cover(wall, blur))
    paint = coat(paint, @color.mix(@pale(), 0.3), cover(mouth - 0.035, blur))
    paint = coat(paint, @color * 0.1, cover(mouth, blur))
  }

  paint
}

fn Coral.plates(self, point: Vec2, blur: F32) -> Rgba {
  var paint = transparent
  for k in 0..3 {
    width = 0.85 - F32(k) * 0.17
    offset = point - vec2(sin(F32(k) * 2.6 + @seed) * 0.18, 0.25 + F32(k) * 0.28)
    plate = ellipse(offset + vec2(0, sin(offset.x * 13 + @seed) * 0.018), vec2(width, width * 0.22))
    underside = max(offset.x.abs() * 0.4 - offset.y - width * 0.42, offset.y)
    top = (@color * (0.45 + dots(point * vec2(13, 24)) * 0.6)).mix(
      @pale(),
      smoothstep(-0.05, 0.02, plate) * 0.5,
    )
    paint = coat(coat(paint, @color * 0.14, cover(underside, blur)), top, cover(plate, blur))
  }

  paint
}

fn Coral.anemone(self, point: Vec2, blur: F32, time: F32) -> Rgba {
  var paint = coat(transparent, @color * 0.3, cover(ellipse(point, vec2(0.42, 0.3)), blur))
  for k in 0..26 {
    spread = sin(F32(k) * 2.4 + @seed)
    root = vec2(spread * 0.3, 0.2)
    heading = direction(1.57 - spread * 1.25 + sin(time * 1.3 + F32(k)) * 0.1)
    length = (0.95 - F32(k) * 0.018) * (1 - spread * spread * 0.3)
    tentacle = limb(point, root, root + heading * length, 0.04, 0.06)
    along = (point - root).length() / length
    color = (@color * (0.25 + along * 0.7)).mix(@pale(), smoothstep(0.85, 1.1, along) * 0.7)
    paint = coat(paint, color * (0.7 - tentacle * 7), cover(tentacle, blur))
  }

  paint
}

fn Coral.grass(self, point: Vec2, blur: F32) -> Rgba {
  var paint = transparent
  for k in 0..8 {
    spread = sin(F32(k) * 2.4 + @seed)
    bent = point - vec2(spread * point.y * point.y * 0.18, 0)
    blade =
      limb(bent, vec2(spread * 0.25, 0), vec2(spread * 0.3, 1.65 - F32(k) * 0.12), 0.06, 0.015)
    paint = coat(paint, @color * (0.2 + point.y * 0.5 + F32(k) * 0.03), cover(blade, blur))
  }

  paint
}
