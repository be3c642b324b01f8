// Paints a fish of any build, from the side. Points are measured as they are in skins.stet.
import shading {
  Rgb, Rgba, Vec2, cos, direction, saturate, sin, smoothstep, transparent, vec2, white,
}
import ./shapes { blend, coat, cover, ellipse, limb }
import ./skins { Build, ink }

// Undoes the beat of the tail, so that the rest can be painted as if the fish were straight.
pub fn straighten(point: Vec2, stroke: F32) -> Vec2 {
  aft = max(0.15 - point.x, 0.0)
  point + vec2(cos(stroke * 2) * 0.05 - 0.02, sin(stroke + point.x * 2.5) * 0.09) * (aft * aft)
}

fn body(point: Vec2, build: Build) -> F32 {
  trunk = ellipse(point - vec2(0.24 - build.snout / 2, 0), vec2(0.7 - build.snout / 2, build.depth))
  spine = limb(point, vec2(-0.6, 0), vec2(0.94, 0.04), 0.085, 0.04)
  blend(trunk, spine, 0.17)
}

fn fins(point: Vec2, build: Build) -> F32 {
  // The fins above and below are swept back, and the lower one is smaller.
  swept = vec2(point.x + point.y.abs() * 0.5 - 0.18, point.y + 0.04)
  sails = ellipse(swept, vec2(0.54, build.depth + build.fins))
  flare = 0.35 + min(build.depth, 0.3) * 1.3
  trailing_edge = -1 + build.fork * max(0.8 - point.y * point.y * 8, -0.5)
  tail = max((point.y.abs() + (point.x + 0.46) * flare) * 0.8, trailing_edge - point.x)
  min(sails, tail)
}

pub fn on_fin(point: Vec2, build: Build) -> F32 {
  outside = max(body(point, build), 0.0)
  outside / (outside + max(-fins(point, build), 0.001))
}

pub fn paint(point: Vec2, build: Build, skin: Rgb, stroke: F32, blur: F32) -> Rgba {
  (trunk, sails) = (body(point, build), fins(point, build))
  rays = 0.8 + sin(point.y.atan2(point.x + 0.1) * 46) * 0.1

  // A dark edge keeps a fish clear of whatever is behind it.
  var paint = coat(transparent, ink, cover(min(trunk, sails) - 0.025, blur + 0.04) * 0.6)
  paint = coat(paint, skin * rays, cover(sails, blur) * 0.95)
  paint = coat(paint, rounded(skin, point, build, trunk), cover(trunk, blur))

  shoulder = vec2(0.4 - build.snout / 2, build.depth * 0.3)
  flipper = limb(
    point,
    shoulder,
    shoulder + direction(2.6 + sin(stroke * 1.5) * 0.4) * (build.depth * 0.6),
    0.02,
    build.depth * 0.17,
  )
  paint = coat(paint, skin * 0.5, cover(flipper, blur) * 0.7)
  with_eye(
    paint,
    point - vec2(0.71 - build.snout * 0.8, build.depth * -0.22),
    0.035 + build.depth * 0.11,
    blur,
  )
}

// Shades a flank so that it seems to bulge, with a sheen along the back.
fn rounded(skin: Rgb, point: Vec2, build: Build, trunk: F32) -> Rgb {
  height = point.y / build.depth
  sheen = smoothstep(0.6, 0, (vec2(point.x - 0.3, height + 0.55) * vec2(1, 1.7)).length())
  skin * (0.72 + saturate(-trunk * 6) * 0.26 - height * 0.16) + white * (sheen * 0.09)
}

pub fn with_eye(under: Rgba, offset: Vec2, radius: F32, blur: F32) -> Rgba {
  ringed = coat(under, white * 0.9, cover(offset.length() - radius * 1.25, blur))
  pupil = coat(ringed, ink, cover((offset - vec2(radius * 0.15, 0)).length() - radius * 0.95, blur))
  coat(pupil, white, cover((offset - vec2(0.4, -0.4) * radius).length() - radius * 0.22, blur))
}
