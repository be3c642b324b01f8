// Simple signs that are drawn under or over the creatures.
import shading { Quad, Rgb, Rgba, Vec2, exp, fract, smoothstep, sqrt, transparent, vec2 }
import ./light { Light }
import ./shapes { coat, cover, limb }
import ./skins { ink }

// A shadow and a pool lie flat on the sand. A trail and a ray run from one place to another.
pub type Symbol = shadow | pool | glow | ring | bubble | sparkle | face | trail | ray

// `amount` is how happy a face is, and how strong any other mark is, from 0 to 1. `span` goes from
// `at` to the other end of a trail or a ray.
pub data Mark { symbol: Symbol, at: Vec2, radius: F32, color: Rgb, amount: F32, span: Vec2 }

pub fn Mark.new(
  symbol: Symbol,
  at: Vec2,
  radius: F32,
  color: Rgb,
  amount: F32,
  span: Vec2 = Vec2.zero(),
) -> Mark {
  Mark { symbol, at, radius, color, amount, span }
}

pub fn Mark.quad(self) -> Quad {
  match @symbol {
    :shadow | :pool => Quad.rectangle(@at, vec2(2, 0.7) * @radius, 0)
    :trail | :ray => Quad.stroke(@at, @at + @span, @radius)
    :glow | :ring | :bubble | :sparkle | :face => Quad.square(@at, @radius)
  }
}

// The color is premultiplied, so one with no alpha adds light.
pub fn Mark.color_at(self, uv: Vec2, at: Vec2, light: Light) -> Rgba {
  (point, blur) = (uv * 2 - 1, light.blur / @radius)
  falloff = smoothstep(1, 0, point.length())
  match @symbol {
    :shadow => @color.opaque() * (smoothstep(1, 0.3, point.length()) * @amount)
    :pool => @color.with_alpha(0) * (falloff * @amount)
    :glow => @color.with_alpha(0.7) * (falloff * falloff * @amount)
    :ring =>
      @color.opaque() * (cover((point.length() - 0.9).abs() - 0.25 / @radius, blur) * @amount)
    :bubble => @color.opaque()
      * (cover(point.length() - 0.85, blur) * (0.15 + point.length_squared()) * @amount)
    :sparkle => @color.with_alpha(0) * (star(point) * @amount)
    :face => @face(point, blur)
    :trail => @color.opaque() * (@beads(at, point.y, light) * @amount)
    :ray => @color.opaque() * (smoothstep(1, 0, point.y.abs()) * (1 - point.x * point.x) * @amount)
  }
}

fn star(point: Vec2) -> F32 {
  smoothstep(1, 0.6, sqrt(point.x.abs()) + sqrt(point.y.abs()))
    + exp(point.length_squared() * -9) * 0.5
}

// The beads of a trail creep toward its far end.
fn Mark.beads(self, at: Vec2, across: F32, light: Light) -> F32 {
  spacing: F32 = 2.2
  along = (fract(((at - @at).length() - light.time * 1.2) / spacing) - 0.5) * spacing / @radius
  cover(vec2(along, across).length() - 0.7, light.blur / @radius)
}

fn Mark.face(self, point: Vec2, blur: F32) -> Rgba {
  smile = (@amount - 0.5) * 2.6
  eyes = (vec2(point.x.abs(), point.y) - vec2(0.28, -0.2)).length() - 0.12
  mouth =
    max((point.y - 0.32 + smile * (point.x * point.x - 0.08)).abs() - 0.08, point.x.abs() - 0.42)
  rimmed = coat(transparent, ink, cover(point.length() - 0.92, blur) * 0.6)
  coat(coat(rimmed, @color, cover(point.length() - 0.82, blur)), ink, cover(min(eyes, mouth), blur))
}
