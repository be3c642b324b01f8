// Chooses the marks that show what's going on: who can go where, who is in each audience, and
// what they make of it.
import shading { Vec2, direction, rgb, sqrt, vec2, white }
import ../life/fish { Fish }
import ../life/habitat { Habitat }
import ../life/home
import ../life/lagoon { horizon }
import ../life/queue
import ../life/world { Echo, World }
import ./mark { Mark }
import ./tints

const shade = rgb(0, 0.012, 0.05)
const bite_red = rgb(1, 0.07, 0.09)

pub fn on_sand(habitat: Habitat) -> List<Mark> {
  var marks = trails(habitat)
  for patch in home.all {
    marks.push(Mark(:shadow, habitat.lagoon.place(patch.spot) + vec2(0, 1), 12, shade, 0.75))
  }

  for station in habitat.stations.open {
    foot = habitat.lagoon.place(station.spot) + vec2(0, 1)
    marks.push(Mark(:pool, foot, 30, rgb(0.1, 1, 0.8), 0.34))
    marks.push(Mark(:shadow, foot, 16, shade, 0.9))
  }

  for one in habitat.fish {
    below = one.body.at + vec2(0, 7)
    if below.y > habitat.lagoon.size.y * (horizon + 0.05) {
      marks.push(Mark(:shadow, below, one.species.length * 0.55, shade, 0.28))
    }
  }

  marks
}

// A trail leads from each home to each station in its reach. It's amber if it's the only one.
fn trails(habitat: Habitat) -> List<Mark> {
  home.all.flat_map(patch => {
    (from, choices) = (habitat.lagoon.place(patch.spot), habitat.stations.within_reach(patch))
    color = if choices.size == 1 { rgb(1, 0.5, 0.06) } else { rgb(0.7, 1, 1) }
    ends = choices.map(station => habitat.lagoon.place(station.spot))
    ends.map(to => Mark(:trail, from, 0.5, color, 0.8, span: to - from))
  })
}

// Each fish at a station glows with its opinion, and each spectator has a line of sight.
pub fn behind_fish(habitat: Habitat) -> List<Mark> {
  var marks = List<Mark>()
  for id, one in habitat.fish {
    client = habitat.ledger.clients[id]
    keeper = client.cleaner_in_view() else continue
    foot = habitat.foot(keeper) else continue
    color = tints.of_opinion(client.opinion(keeper))
    marks.push(Mark(:glow, one.body.at, 5.5 + one.species.length * 0.35, color, 0.6))
    if client.is_spectator(keeper) { marks.push(line_of_sight(one, queue.stage(foot))) }
  }

  marks
}

// It flares red when the spectator sees a bite.
fn line_of_sight(spectator: Fish, stage: Vec2) -> Mark {
  (from, alarm) = (spectator.body.at, spectator.alarm)
  color = white.mix(bite_red, sqrt(alarm))
  Mark(:ray, from, 0.2 + alarm * 0.35, color, 0.25 + alarm * 0.75, span: stage - from)
}

pub fn over_fish(world: World) -> List<Mark> {
  faces(world.habitat) + world.echoes.flat_map(echo => of_echo(echo))
}

fn faces(habitat: Habitat) -> List<Mark> {
  var marks = List<Mark>()
  for id, one in habitat.fish {
    shock = max(one.jolt, one.alarm)
    host = habitat.ledger.clients[id].cleaner_in_view()
    if host is none and shock == 0 { continue }

    // A fish that storms off still scowls for a moment.
    opinion = host.map(keeper => habitat.opinion(id, keeper)) else 0
    radius = 1.35 + shock * 0.8
    marks.push(Mark(:face, face_place(one), radius, tints.of_opinion(opinion), F32(opinion) / 100))
  }

  marks
}

pub fn face_place(one: Fish) -> Vec2 {
  one.body.at + vec2(one.body.facing * -0.36, -0.2) * min(one.species.length, 12.0) - vec2(0, 1.2)
}

// A meal twinkles. A bite throws off slime, and a ring that spreads over the whole queue.
fn of_echo(echo: Echo) -> List<Mark> {
  (at, fading) = (echo.service.at, 1 - echo.age)
  if echo.service.mouthful == :parasite {
    return [
      Mark(:sparkle, at - vec2(0, echo.age * 5), 1 + fading * 1.6, rgb(1, 0.95, 0.55), fading),
    ]
  }

  spread = 1 - fading * fading
  drops = List.filled_by(9, k => {
    flung = direction(F32(k) * 2.4 + at.x) * (1.5 + spread * (4 + F32(k) * 0.7))
    Mark(:glow, at + flung, 1.3, rgb(1.6, 0.3, 0.5), fading)
  })

  drops + [
    Mark(:glow, at, 13, bite_red, fading.powi(3) * 0.7),
    Mark(:ring, at, 3 + spread * 25, bite_red, fading),
  ]
}
