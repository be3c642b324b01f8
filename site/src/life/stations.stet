// Where the cleaning stations stand, and so who has a monopoly and who has a rival.
import shading { Vec2, direction, sqrt, vec2 }
import ../rules/cleaner { Cleaner }
import ./home { Home }
import ./lagoon { Lagoon }

// `spot` is the foot of the station's coral.
pub data Station { keeper: Cleaner, spot: Vec2 }

pub table Market | title: Str {
  monopoly       | "Monopoly"
  competition    | "Competition"
  passing_trade  | "Passing trade"
}

pub type Stations { pub readonly open: List<Station> = [] }
  // No cleaner keeps two stations.
  claim every i, one in @open {
    every j, other in @open { i == j or one.keeper != other.keeper }
  }

// The reef begins with a greedy monopolist on the left, and two rivals on the right.
pub fn Stations.new() -> Stations {
  Stations {
    open: [
      Station { keeper: :nip, spot: vec2(0.24, 0.64) },
      Station { keeper: :pearl, spot: vec2(0.53, 0.53) },
      Station { keeper: :ziggy, spot: vec2(0.79, 0.71) },
    ],
  }
}

pub fn Stations.of(self, keeper: Cleaner) -> Station? {
  @open.first_where(station => station.keeper == keeper)
}

pub fn Stations.has(self, keeper: Cleaner) -> Bool { @of(keeper) is not none }

// No station has moved or closed, though more may have been planted.
pub spec fn Stations.keeps_all_of(self, earlier: Stations) -> Bool {
  @open.size >= earlier.open.size
    and every index, station in earlier.open { identical(@open[index], station) }
}

pub fn Stations.idle_cleaners(self) -> List<Cleaner> {
  Cleaner.all.filter(keeper => not @has(keeper))
}

pub fn Stations.within_reach(self, of: Home) -> List<Station> {
  @open.filter(station => of.reaches(station.spot))
}

// A station has a monopoly if most of the homes that it serves can reach no other.
pub fn Stations.market(self, station: Station) -> Market {
  served = home.all.filter(patch => patch.reaches(station.spot))
  captive = served.count(patch => @within_reach(patch).size == 1)
  if served.is_empty() { return :passing_trade }
  if captive * 2 > served.size { :monopoly } else { :competition }
}

// Whether a cleaner's station would be on the sand here, with room for its queue.
pub fn Stations.has_room(self, keeper: Cleaner, spot: Vec2, lagoon: Lagoon) -> Bool {
  at = lagoon.place(spot)
  is_on_sand = 0.38 <= spot.y <= 0.9 and 16 <= at.x <= lagoon.size.x - 16
  is_on_sand
    and home.all.all(patch => is_beyond(at - lagoon.place(patch.spot), vec2(17, 10)))
    and @open.all(
      other => other.keeper == keeper or is_beyond(at - lagoon.place(other.spot), vec2(34, 26))
    )
}

// A spot with room that's as near as can be to the one that was asked for, so that the viewer
// needn't aim well. It tries a spiral of them, out to about the width of a station's coral.
pub fn Stations.room_near(self, keeper: Cleaner, spot: Vec2, lagoon: Lagoon) -> Vec2? {
  for k in 0..800 {
    nearby = spot + direction(F32(k) * 2.4) * (sqrt(F32(k)) * 0.6) / lagoon.size
    if @has_room(keeper, nearby, lagoon) { return nearby }
  }

  none
}

fn is_beyond(offset: Vec2, clearance: Vec2) -> Bool { (offset / clearance).length() >= 1 }

// Returns false if there's no room, or if the cleaner has a station already.
pub fn Stations.plant(edit self, keeper: Cleaner, spot: Vec2, lagoon: Lagoon) -> Bool {
  if @has(keeper) or not @has_room(keeper, spot, lagoon) { return false }
  @open.push(Station { keeper, spot })
  true
}

// A station stays where it is if there's no room at the new spot.
pub fn Stations.move(edit self, keeper: Cleaner, spot: Vec2, lagoon: Lagoon) {
  if not @has_room(keeper, spot, lagoon) { return }
  index = @open.find_where(station => station.keeper == keeper) else return
  @open[index].spot = spot
}

pub fn Stations.close(edit self, keeper: Cleaner) {
  index = @open.find_where(station => station.keeper == keeper) else return
  _ = @open.remove(index)
}
