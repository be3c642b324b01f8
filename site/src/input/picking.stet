// What a press picks out at a place in the lagoon.
import shading { Vec2, vec2 }
import ../draw/figure
import ../life/habitat { Habitat }
import ../life/stations { Station }
import ../rules/cleaner { Cleaner }
import ../rules/ledger { ClientId }

// A fish counts as this thick at its middle, however thin it's drawn.
pub const least_thickness: F32 = 3

// A fish is near a press that's within this many of its own lengths.
const lengths_near: F32 = 0.42

// A station takes the presses in a circle, whose center is this far above its coral's foot.
const station_height: F32 = 7
const station_radius: F32 = 12

// What the viewer has picked out to read about.
pub type Subject = cleaner(Cleaner) | fish(ClientId)

// First comes the fish that's drawn there, then a station, and last a fish that's only near.
pub fn subject_at(habitat: Habitat, at: Vec2) -> Subject? {
  if (figure.client_at(habitat, at) else fish_with_middle_at(habitat, at)) is some(id) {
    return :fish(id)
  }

  if station_at(habitat, at) is some(station) { return :cleaner(station.keeper) }
  :fish(try fish_near(habitat, at))
}

fn fish_with_middle_at(habitat: Habitat, at: Vec2) -> ClientId? {
  habitat.fish.find_where(one => {
    offset = one.body.at - at
    max(offset.x.abs(), offset.y.abs()) <= least_thickness / 2
  })
}

fn station_at(habitat: Habitat, at: Vec2) -> Station? {
  habitat.stations.open.first_where(station => {
    (at - habitat.lagoon.place(station.spot) + vec2(0, station_height)).length() < station_radius
  })
}

fn fish_near(habitat: Habitat, at: Vec2) -> ClientId? {
  distances = habitat.fish.map(one => (one.body.at - at).length() / one.species.length)
  nearest = try distances.min()
  if nearest < lengths_near { distances.find(nearest) } else { none }
}
