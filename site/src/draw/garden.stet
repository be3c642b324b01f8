// Arranges corals into stations, homes and the wild reef around them.
import shading { Rgb, Vec2, random, rgb, vec2 }
import ../life/habitat { Habitat }
import ../life/home
import ../life/lagoon { Lagoon, horizon }
import ../rules/cleaner { Cleaner }
import ./coral { Coral, Form }
import ./tints

const wild_colors = [
  rgb(0.5, 0.16, 0.8), rgb(0.9, 0.2, 0.42), rgb(0.95, 0.42, 0.2),
  rgb(0.2, 0.34, 0.95), rgb(0.14, 0.7, 0.5), rgb(0.75, 0.25, 0.75),
]

const tall_forms: [Form; _] = [:staghorn, :fan, :tubes, :staghorn]
const low_forms: [Form; _] = [:brain, :anemone, :plates]
const grass_green = rgb(0.12, 0.62, 0.3)

// Every coral in the lagoon, from far to near.
pub fn corals(habitat: Habitat) -> List<Coral> {
  var all = far_reef(habitat.lagoon) + meadow(habitat.lagoon) + near_reef(habitat.lagoon)
  for index, patch in home.all {
    all += thicket(habitat.lagoon.place(patch.spot), 5.2, index * 50)
  }

  for station in habitat.stations.open {
    all += pedestal(station.keeper, habitat.lagoon.place(station.spot))
  }

  all.sorted_by(piece => piece.ground.y)
}

// A station's coral is in its cleaner's color, with a stack of plates for a stage.
pub fn pedestal(keeper: Cleaner, ground: Vec2) -> List<Coral> {
  (tint, seed) = (tints.of_cleaner(keeper), keeper.index() * 13)
  accent = wild_colors[keeper.index()]
  [
    grown(:fan, ground, vec2(-6.5, -3), 5.2, accent, seed),
    grown(:staghorn, ground, vec2(6.5, -3), 5, tint, seed + 1),
    grown(:rock, ground, vec2(0, -0.5), 8, tint, seed + 2),
    grown(:rock, ground, vec2(-7, 0.3), 4.6, accent, seed + 3),
    grown(:rock, ground, vec2(7, 0.3), 4.4, tint, seed + 4),
    grown(:plates, ground, vec2(0, -4), 6.4, tint, seed + 5),
    grown(:tubes, ground, vec2(-5.5, 0.8), 3, tint, seed + 6),
    grown(:brain, ground, vec2(1.5, 1), 3, tint, seed + 7),
    grown(:anemone, ground, vec2(7, 1), 3, accent, seed + 8),
  ]
}

fn grown(form: Form, ground: Vec2, offset: Vec2, size: F32, color: Rgb, seed: Int) -> Coral {
  Coral { form, foot: ground + offset, ground, size, color, seed: random(seed) * 40 }
}

// A rock with three tall corals behind it, and two low ones in front.
fn thicket(ground: Vec2, size: F32, seed: Int) -> List<Coral> {
  behind = List.filled_by(3, k => {
    offset = vec2(F32(k - 1) * 0.75, if k == 1 { -0.6 } else { -0.15 }) * size
    wild(pick(tall_forms, seed + k), ground, offset, size * 0.85, seed + 10 + k)
  })

  in_front = List.filled_by(2, k => {
    offset = vec2(F32(k) * 1.3 - 0.65, 0.2) * size
    wild(low_forms[(seed + k * 2) % 3], ground, offset, size * 0.66, seed + 20 + k)
  })

  behind + [wild(:rock, ground, Vec2.zero(), size * 1.1, seed)] + in_front
}

fn wild(form: Form, ground: Vec2, offset: Vec2, size: F32, seed: Int) -> Coral {
  grown(
    form,
    ground,
    offset,
    size * (0.85 + random(seed + 900) * 0.35),
    pick(wild_colors, seed),
    seed,
  )
}

fn pick<T: Copy>(choices: [T], seed: Int) -> T {
  choices[(random(seed + 500) * F32(choices.size)).to_int_clamped(0, choices.size - 1)]
}

fn far_reef(lagoon: Lagoon) -> List<Coral> {
  var reef = List<Coral>()
  for k in 0..(lagoon.size.x / 4.5).to_int_clamped(0, 90) + 1 {
    x = (F32(k) + random(k)) * 4.5 - 3

    // The reef curves toward the viewer at both sides, like the wall of a bay.
    nearness = random(k + 70) * (0.3 + (x / lagoon.size.x * 2 - 1).powi(2) * 0.8)
    ground = vec2(x, lagoon.size.y * (horizon + 0.004 + nearness * 0.075))
    reef += thicket(ground, 1.7 + nearness * 3.6, 1000 + k * 31)
  }

  reef
}

// Dark shapes that rise from below the window's edge, and frame the picture.
fn near_reef(lagoon: Lagoon) -> List<Coral> {
  List.filled_by((lagoon.size.x / 7).to_int_clamped(0, 60) + 1, k => {
    ground = vec2((F32(k) + random(k + 40)) * 7 - 3, lagoon.size.y + 2.5)
    piece = wild(
      if k % 2 == 0 { :grass } else { pick(tall_forms, k) },
      ground,
      Vec2.zero(),
      3.4 + random(k) * 3,
      k,
    )
    Coral { ..piece, color: rgb(0.003, 0.035, 0.08) + piece.color * 0.02 }
  })
}

// Tufts of seagrass, with a stray coral here and there.
fn meadow(lagoon: Lagoon) -> List<Coral> {
  List.filled_by(54, k => {
    spot = vec2(random(k / 3 + 200), 0.36 + random(k / 3 + 300) * 0.66)
    ground = lagoon.place(spot) + vec2(random(k) * 6, random(k + 99) * 2.5)
    size = (0.9 + random(k + 400)) * (0.6 + spot.y)
    if k % 6 == 0 {
      wild(pick(low_forms, k), ground, Vec2.zero(), size * 0.8, k)
    } else {
      grown(:grass, ground, Vec2.zero(), size, grass_green, k)
    }
  })
}
