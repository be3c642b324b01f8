// The two large visitors that aren't shaped like other fish. Points are measured as they are in
// skins.stet.
import shading { Rgba, Vec2, cos, direction, rgb, sin, smoothstep, transparent, vec2 }
import ./finned { with_eye }
import ./shapes { blend, cells, coat, cover, dots, ellipse, limb }

// It's seen a little from above, so one wing looks longer as the other looks shorter.
pub fn manta(point: Vec2, stroke: F32, blur: F32) -> Rgba {
  beat = sin(stroke / 4 + point.x * 1.6) * 0.24
  out = point.y.abs() / (if point.y < 0 { 0.56 + beat } else { 0.68 - beat })
  leading_edge = 0.62 - out * 0.2 - out * out * 0.55
  trailing_edge = -0.42 + out * 0.85 - out * out * 0.56
  wings = max(point.x - leading_edge, trailing_edge - point.x) * 0.6

  mirrored = vec2(point.x, point.y.abs())
  horns = limb(mirrored, vec2(0.5, 0.12), vec2(0.76, 0.1), 0.05, 0.028)
  tail = limb(point, vec2(-0.35, 0), vec2(-1.1, cos(stroke / 4) * 0.08), 0.022, 0.004)
  outline = blend(max(wings, out - 1), min(horns, tail), 0.06)

  shoulders = smoothstep(0.03, -0.02, limb(mirrored, vec2(0.3, 0.1), vec2(0.37, 0.24), 0.06, 0.02))
  back = rgb(0.02, 0.035, 0.13).mix(rgb(0.07, 0.13, 0.36), smoothstep(0.6, 0, out))
  color = back.mix(rgb(0.7, 0.85, 1), max(shoulders * 0.8, smoothstep(-0.018, 0, outline) * 0.5))
  coat(transparent, color, cover(outline, blur))
}

pub fn turtle(point: Vec2, stroke: F32, blur: F32) -> Rgba {
  skin = rgb(0.1, 0.26, 0.1).mix(rgb(0.5, 0.72, 0.34), smoothstep(0.2, 0.36, dots(point * 13)))
  head = blend(
    limb(point, vec2(0.3, 0.06), vec2(0.7, -0.03), 0.13, 0.09),
    ellipse(point - vec2(0.8, -0.05), vec2(0.2, 0.135)),
    0.05,
  )
  hind_leg = limb(point, vec2(-0.55, 0.12), vec2(-0.92, 0.24 + sin(stroke / 4) * 0.05), 0.09, 0.05)

  var paint = coat(transparent, skin * 0.4, cover(flipper(point - vec2(0.12, 0), stroke + 2), blur))
  paint = coat(paint, skin, cover(min(head, hind_leg), blur))
  paint = coat(
    paint,
    rgb(0.8, 0.8, 0.45),
    cover(ellipse(point - vec2(-0.08, 0.1), vec2(0.58, 0.16)), blur),
  )
  paint = with_shell(paint, point, blur)
  paint = coat(paint, skin, cover(flipper(point, stroke), blur))
  with_eye(paint, point - vec2(0.85, -0.09), 0.036, blur)
}

fn with_shell(under: Rgba, point: Vec2, blur: F32) -> Rgba {
  dome = ellipse(vec2(point.x + 0.1, max(0.05 - point.y, (point.y - 0.05) * 6)), vec2(0.66, 0.48))
  plates = cells(point * 3.6, 1)
  color = rgb(0.2, 0.5, 0.12)
    .mix(rgb(0.03, 0.16, 0.07), smoothstep(0, 0.6, plates.x))
    .mix(
      rgb(0.7, 0.8, 0.4),
      max(smoothstep(0.1, 0.03, plates.y - plates.x), smoothstep(-0.04, -0.02, dome)),
    )
  coat(under, color * (0.85 - point.y * 0.7), cover(dome, blur))
}

fn flipper(point: Vec2, stroke: F32) -> F32 {
  shoulder = vec2(0.33, 0.16)
  elbow = shoulder + direction(1.8 + sin(stroke / 4) * 0.6) * 0.24
  tip = elbow + direction(2.5 + sin(stroke / 4 - 0.8) * 0.55) * 0.45
  min(limb(point, shoulder, elbow, 0.07, 0.1), limb(point, elbow, tip, 0.1, 0.02))
}
