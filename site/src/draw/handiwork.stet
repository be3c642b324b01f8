// Shows what the viewer's hand is doing, and what would happen if it let go.
import shading { Rgb, Vec2, direction, random, rgb, sin, vec2, white }
import ../life/habitat { Habitat }
import ../life/home
import ../life/queue
import ../life/stations { Station }
import ../life/world { World }
import ../rules/ledger { ClientId }
import ./coral { Coral }
import ./garden
import ./mark { Mark }

const plankton_gold = rgb(1.3, 1.2, 0.45)
const refusal_red = rgb(1, 0.1, 0.1)

// The new station that's in the hand, and the fish whose card is open.
pub data Handiwork { seedling: Station?, picked_fish: ClientId? }

fn fits(habitat: Habitat, station: Station) -> Bool {
  habitat.stations.has_room(station.keeper, station.spot, habitat.lagoon)
}

// A seedling's coral is gray where there's no room for it.
pub fn corals(habitat: Habitat, work: Handiwork) -> List<Coral> {
  station = work.seedling else return []
  pieces = garden.pedestal(station.keeper, habitat.lagoon.place(station.spot))
  if fits(habitat, station) { return pieces }

  // It's shaded as if it were near, or it would vanish into the haze above the horizon.
  pieces.map(piece => Coral { ..piece, color: white * 0.3, ground: habitat.lagoon.size })
}

pub fn marks(world: World, work: Handiwork) -> List<Mark> {
  habitat = world.habitat
  var all = seedling_marks(habitat, work)
  for shoal in world.shoals {
    if shoal.bait() is some(at) { all += plankton(at, habitat.time()) }
    if shoal.held_at(habitat) is some(keeper) and habitat.foot(keeper) is some(foot) {
      all.push(around_station(foot, plankton_gold))
    }
  }

  if work.picked_fish is some(id) {
    all.push(
      Mark(:ring, habitat.fish[id].body.at, habitat.fish[id].species.length * 0.7, white, 0.9)
    )
  }

  all
}

fn around_station(foot: Vec2, color: Rgb) -> Mark {
  Mark(:ring, queue.center(foot), 20, color, 0.8)
}

// Trails show which homes the new station would serve.
fn seedling_marks(habitat: Habitat, work: Handiwork) -> List<Mark> {
  station = work.seedling else return []
  foot = habitat.lagoon.place(station.spot)
  if not fits(habitat, station) { return [around_station(foot, refusal_red)] }

  doors = home.all
    .filter(patch => patch.reaches(station.spot))
    .map(patch => habitat.lagoon.place(patch.spot))
  doors.map(door => Mark(:trail, door, 0.6, white, 1, span: foot - door))
    + [around_station(foot, white)]
}

fn plankton(at: Vec2, time: F32) -> List<Mark> {
  specks = List.filled_by(34, k => {
    orbit = direction(F32(k) * 2.4 + time * (0.5 + random(k))) * (random(k + 50) * 7.5)
    Mark(
      :sparkle,
      at + orbit * vec2(1, 0.7),
      0.9,
      plankton_gold,
      0.7 + sin(time * 6 + F32(k)) * 0.3,
    )
  })

  [Mark(:glow, at, 9, plankton_gold, 0.6)] + specks
}
