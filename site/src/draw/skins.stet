// The build and the markings of each kind of fish. A point on a fish is measured from its middle,
// in half lengths, with the nose at x = 1 and y running down.
import shading { Rgb, Vec2, mix, rgb, sin, smoothstep, vec2 }
import ../life/species { Species }
import ./shapes { dots, ellipse }

// `depth` is half the body's height, and `fins` is how far they stand out from it. `fork` is the
// notch in the tail, which is negative for a round one. `snout` is how far the head tapers.
pub data Build { depth: F32, fins: F32, fork: F32, snout: F32 }

// The turtle and the manta need no build or markings here, since giants.stet paints them.
pub table build_of(species: Species) -> Build {
  :clownfish        => Build { depth: 0.39, fins: 0.15, fork: -0.08, snout: 0 }
  :yellow_tang      => Build { depth: 0.48, fins: 0.26, fork: 0.04, snout: 0.2 }
  :butterflyfish    => Build { depth: 0.52, fins: 0.19, fork: -0.02, snout: 0.3 }
  :anthias          => Build { depth: 0.31, fins: 0.2, fork: 0.26, snout: 0.04 }
  :flame_angel      => Build { depth: 0.42, fins: 0.17, fork: -0.07, snout: 0.05 }
  :grouper          => Build { depth: 0.33, fins: 0.13, fork: -0.06, snout: 0.02 }
  :blue_tang        => Build { depth: 0.42, fins: 0.15, fork: 0.08, snout: 0.04 }
  :fusilier         => Build { depth: 0.25, fins: 0.08, fork: 0.24, snout: 0.02 }
  :parrotfish       => Build { depth: 0.34, fins: 0.1, fork: 0.14, snout: 0 }
  :triggerfish      => Build { depth: 0.39, fins: 0.25, fork: 0.25, snout: 0.1 }
  :turtle or :manta => Build { depth: 0, fins: 0, fork: 0, snout: 0 }
}

// `fullness` runs from 0 for a starving cleaner to 1 for a plump one.
pub fn wrasse_build(fullness: F32) -> Build {
  Build { depth: mix(0.1, 0.28, fullness), fins: 0.06, fork: -0.03, snout: 0.05 }
}

pub const ink = rgb(0.004, 0.006, 0.025)
const chalk = rgb(1, 0.98, 0.92)

// `on_fin` runs from 0 on the body to 1 at the edge of a fin or the tail.
pub fn markings(species: Species, point: Vec2, on_fin: F32) -> Rgb {
  match species {
    :clownfish => clownfish(point, on_fin)
    :yellow_tang => rgb(1, 0.76, 0.01).mix(rgb(1, 0.92, 0.16), on_fin)
    :butterflyfish => butterflyfish(point)
    :anthias => anthias(point, on_fin)
    :flame_angel => flame_angel(point, on_fin)
    :blue_tang => blue_tang(point, on_fin)
    :fusilier => fusilier(point)
    :parrotfish => parrotfish(point, on_fin)
    :triggerfish => triggerfish(point, on_fin)
    :turtle | :manta => ink
    :grouper =>
      rgb(0.85, 0.06, 0.035).mix(rgb(0.2, 0.8, 1), within(dots(point * 7), 0.17) * (1 - on_fin))
  }
}

// A bluestreak wrasse, with a head in its station's color.
pub fn wrasse(point: Vec2, tint: Rgb) -> Rgb {
  flank = rgb(0.12, 0.7, 1.4)
    .mix(chalk, smoothstep(-0.5, 0.2, point.x))
    .mix(tint, smoothstep(0.2, 0.8, point.x))
  (flank * 1.25).mix(ink, within(point.y + 0.02, 0.065 - point.x * 0.035))
}

fn within(offset: F32, reach: F32) -> F32 { smoothstep(reach + 0.022, reach - 0.022, offset.abs()) }

fn clownfish(point: Vec2, on_fin: F32) -> Rgb {
  x = point.x + point.y * point.y * 0.6
  from_band = min((x - 0.52).abs(), min(x.abs() - 0.02, (x + 0.54).abs() + 0.025))
  rgb(1, 0.24, 0.01)
    .mix(ink, max(within(from_band, 0.115), smoothstep(0.65, 0.9, on_fin)))
    .mix(chalk, within(from_band, 0.075))
}

fn butterflyfish(point: Vec2) -> Rgb {
  bands = smoothstep(-0.15, 0.2, sin(point.x * 15 + point.y * point.y * 3 - 0.2))
  eyespot = (point - vec2(-0.27, -0.42)).length()
  chalk
    .mix(rgb(1, 0.4, 0.02), bands)
    .mix(chalk, within(eyespot, 0.13))
    .mix(ink, within(eyespot, 0.09))
}

fn anthias(point: Vec2, on_fin: F32) -> Rgb {
  rgb(1, 0.1, 0.42)
    .mix(rgb(1, 0.55, 0.18), smoothstep(-0.15, 0.3, point.y))
    .mix(rgb(1, 0.45, 0.8), on_fin)
}

fn flame_angel(point: Vec2, on_fin: F32) -> Rgb {
  flank = smoothstep(0.5, 0.2, (point - vec2(0.08, 0)).length())
  rgb(1, 0.05, 0.015)
    .mix(rgb(1, 0.5, 0.02), flank)
    .mix(ink, smoothstep(0.3, 0.6, sin(point.x * 27) * flank))
    .mix(rgb(0.16, 0.08, 1), on_fin * within(point.x + 0.36, 0.22))
}

fn blue_tang(point: Vec2, on_fin: F32) -> Rgb {
  swirl = within(ellipse(point - vec2(0.03, -0.17), vec2(0.42, 0.13)), 0.05)
  rgb(0.02, 0.13, 1.2)
    .mix(ink, max(swirl, smoothstep(0.5, 0.8, on_fin)))
    .mix(rgb(1, 0.85, 0.05), smoothstep(-0.4, -0.46, point.x + point.y.abs() * 0.8))
}

fn fusilier(point: Vec2) -> Rgb {
  rgb(0.05, 0.5, 1.2)
    .mix(chalk, smoothstep(-0.02, 0.2, point.y))
    .mix(rgb(0.75, 1, 0.1), smoothstep(-0.07, -0.12, point.y + min(point.x, 0.0).powi(3) * 0.9))
}

fn parrotfish(point: Vec2, on_fin: F32) -> Rgb {
  scales =
    smoothstep(0.6, 1, sin(point.x * 30 + sin(point.y * 20).abs() * 3)) * within(point.x, 0.5)
  rgb(0.03, 0.9, 0.4)
    .mix(rgb(0.1, 0.85, 1), smoothstep(-0.1, 0.3, point.y))
    .mix(rgb(0.8, 0.25, 1), max(scales * 0.6, within(on_fin - 0.5, 0.25)))
    .mix(chalk, smoothstep(0.86, 0.9, point.x))
}

fn triggerfish(point: Vec2, on_fin: F32) -> Rgb {
  rgb(0.32, 0.1, 1)
    .mix(rgb(0.4, 0.85, 1.1), max(smoothstep(0.3, 0.9, point.x), smoothstep(0.6, 1, on_fin)))
}
