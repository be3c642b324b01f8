// Turns the viewer's presses and drags into changes to the world.
import shading { Vec2, vec2 }
import ../draw/handiwork { Handiwork }
import ../life/habitat { Habitat }
import ../life/stations { Station }
import ../life/world { World }
import ../rules/cleaner { Cleaner }
import ./picking { Subject }

// A press that stays this near to where it began is a tap.
const slack: F32 = 2

// An arrow key moves the hand this far, which is too short to step over the smallest fish.
const stride = picking.least_thickness
const middle = vec2(0.5, 0.5)

// What the hand has hold of. A station or a shoal isn't moved until the press becomes a drag.
// `offset` is measured as spots are, so it survives a change of the window's shape.
pub type Grip =
  | empty
  | seedling(Cleaner)
  | coral(keeper: Cleaner, offset: Vec2)
  | shoal(index: Size)

// `spot` is where the pointer or the arrow keys last put it. `tap_start` is the spot where a press
// began, for just as long as that may still be a tap.
pub type Hand {
  pub readonly spot: Vec2? = none,
  pub readonly grip: Grip = :empty,
  pub subject: Subject? = none,
  tap_start: Vec2? = none,
}

pub fn Hand.new() -> Hand { Hand {} }

// The cleaner whose new station it holds.
pub fn Hand.seedling(self) -> Cleaner? {
  if @grip is :seedling(keeper) { keeper } else { none }
}

// The shoal that's following its plankton.
pub fn Hand.herded_shoal(self) -> Size? {
  if @grip is :shoal(index) and @tap_start is none { index } else { none }
}

spec fn Hand.is_herding(self) -> Bool { @grip is :shoal(_) and @tap_start is none }

// Picks up a new station to plant, or puts it down again.
pub fn Hand.toggle_seedling(edit self, world: World) {
  if @grip is :seedling(_) {
    @grip = :empty
  } else if @grip == :empty and world.first_to_plant() is some(keeper) {
    @grip = :seedling(keeper)
  }
}

// Chooses who will keep the new station.
pub fn Hand.pick(edit self, world: World, keeper: Cleaner) {
  if @grip is :seedling(_) and world.can_plant(keeper) { @grip = :seedling(keeper) }
}

// The station that a press would plant.
pub fn Hand.planting_site(self, habitat: Habitat) -> Station? {
  keeper = try @seedling()
  Station { keeper, spot: try habitat.stations.room_near(keeper, try @spot, habitat.lagoon) }
}

pub fn Hand.press(edit self, edit world: World, spot: Vec2) {
  // Every press begins as a tap. It moves no station, and costs no fish its place or its errand.
  claim @tap_start is some(start) and identical(start, spot)
  claim world.habitat.stations.keeps_all_of(old world.habitat.stations)
  claim world.habitat.ledger.has_same_queues(old world.habitat.ledger)
  claim if not old @is_herding() {
    identical(world.habitat.fish, old world.habitat.fish)
      and identical(world.shoals, old world.shoals)
  }

  // A traveler whose card it opens is in the shoal that a drag would herd.
  claim if old @grip is not :seedling(_) and @subject is some(:fish(id)) {
    @grip is :shoal(index)
      and if world.shoals.any(shoal => shoal.members.has(id)) {
        world.shoals[index].members.has(id)
      }
  }

  @release(edit world)
  (@spot, @tap_start) = (spot, spot)
  at = world.habitat.lagoon.place(spot)
  if @grip is :seedling(keeper) {
    site = @planting_site(world.habitat) else return
    if not world.plant_station(keeper, site.spot) { return }
    (@grip, @subject) = (:coral(keeper, Vec2.zero()), :cleaner(keeper))
    return
  }

  @subject = picking.subject_at(world.habitat, at)
  @grip = match @subject {
    some(:cleaner(keeper)) => {
      station = world.habitat.stations.of(keeper) else panic("it was picked by its station")
      :coral(keeper, station.spot - spot)
    }
    some(:fish(id)) => :shoal(world.shoal_of(id) else world.readiest_shoal(at))
    none => :shoal(world.readiest_shoal(at))
  }
}

pub fn Hand.move(edit self, edit world: World, to: Vec2) {
  claim world.habitat.ledger.has_same_accounts(old world.habitat.ledger)

  // A press that stays within 2 units of where it began is still a tap, and changes nothing.
  claim if old @tap_start is some(start)
      and @spot is some(now)
      and (world.habitat.lagoon.place(now) - world.habitat.lagoon.place(start)).length() <= 2 {
    identical(world, old world) and identical(self, Hand { ..old self, spot: now })
  } else if old @grip is :shoal(index) {
    @grip == :shoal(index) and @is_herding() and world.shoals[index].plan is :herded(_)
  }

  // A drag goes on beyond the window's edge.
  spot = to.max(vec2(0, 0)).min(vec2(1, 1))
  @spot = spot
  lagoon = world.habitat.lagoon
  if @tap_start is some(start) and (lagoon.place(spot) - lagoon.place(start)).length() <= slack {
    return
  }

  @drag(edit world, spot)
}

// Takes what it holds to a spot. From then on, the press is no tap.
fn Hand.drag(edit self, edit world: World, spot: Vec2) {
  @tap_start = none
  match @grip {
    :coral(keeper, offset) => {
      room =
        world.habitat.stations.room_near(keeper, spot + offset, world.habitat.lagoon) else return
      world.move_station(keeper, room)
    }
    :shoal(index) => world.lure_shoal(index, world.habitat.lagoon.place(spot))
    :empty | :seedling(_) => {}
  }
}

pub fn Hand.release(edit self, edit world: World) {
  claim world.habitat.ledger.has_same_queues(old world.habitat.ledger)
  claim if not old @is_herding() { identical(world, old world) }

  if @herded_shoal() is some(index) { world.release_shoal(index) }
  if @grip is not :seedling(_) { @grip = :empty }
  @tap_start = none
}

// A station that was given up is no longer there to hold.
pub fn Hand.lose_station(edit self, keeper: Cleaner) {
  if @grip is :coral(held, _) and held == keeper { @grip = :empty }
}

// Takes one stride, as an arrow key does.
pub fn Hand.steer(edit self, edit world: World, way: Vec2) {
  claim world.habitat.ledger.has_same_accounts(old world.habitat.ledger)

  @move(edit world, (@spot else middle) + way * stride / world.habitat.lagoon.size)
}

// A key needn't be held for a drag. One stroke takes hold of a station or a shoal, and the next
// lets go. Anything else is a tap.
pub fn Hand.take_or_let_go(edit self, edit world: World) {
  claim world.habitat.ledger.has_same_accounts(old world.habitat.ledger)
  claim world.habitat.stations.keeps_all_of(old world.habitat.stations)

  if @grip is :coral(_, _) or @herded_shoal() is not none {
    @release(edit world)
    return
  }

  (spot, is_planting, had_card) = (@spot else middle, @grip is :seedling(_), @subject is not none)
  @press(edit world, spot)
  if @grip is :shoal(_) and @subject is none and not had_card {
    // As a tap it would do nothing, so it's a drag from the start.
    @drag(edit world, spot)
  } else if is_planting or @grip is :shoal(_) {
    @release(edit world)
  }
}

// Whether a press would pick something out.
pub fn Hand.is_over_subject(self, habitat: Habitat) -> Bool {
  at = habitat.lagoon.place(@spot else return false)
  picking.subject_at(habitat, at) is not none
}

// A seedling stays under the pointer if there's no room for it nearby.
fn Hand.seedling_shown(self, habitat: Habitat) -> Station? {
  @planting_site(habitat) else Station { keeper: try @seedling(), spot: try @spot }
}

pub fn Hand.handiwork(self, habitat: Habitat) -> Handiwork {
  Handiwork {
    seedling: @seedling_shown(habitat),
    picked_fish: if @subject is some(:fish(id)) { id } else { none },
  }
}
