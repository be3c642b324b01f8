// Travelers, which pass through the lagoon together and can take their business anywhere.
import shading { Vec2, direction, sin, sqrt, vec2 }
import ../rules/cleaner { Cleaner }
import ../rules/ledger { ClientId }
import ./fish { Fish }
import ./habitat { Habitat }
import ./lagoon { Lagoon, step_seconds, thoughts_a_second }
import ./species { Species }

// A shoal won't choose, or stay with, a cleaner that it trusts less than this.
const least_trust = 38

// How far beyond the window's edge a shoal is out of sight.
const offing: F32 = 26

// A shoal gives up on a queue after this many seconds.
const longest_wait = 75

// A shoal that's visiting a station counts as this much further from a call, unless it's close by.
const loyalty: F32 = 60
const close_by: F32 = 14

// A shoal is `herded` while the viewer holds out plankton, and `feeding` on any that's left behind.
pub type Plan = offshore | cruising | herded(Vec2) | feeding(Vec2) | visiting(Cleaner) | leaving

// Members that have no errand keep formation around `center`. `heading` is -1 for left and 1 for
// right. `patience` counts down the thoughts until it changes its plan.
pub type Shoal {
  pub readonly species: Species,
  pub readonly members: List<ClientId>,
  pub readonly plan: Plan = :offshore,
  pub readonly center: Vec2,
  heading: F32,
  patience: Int,
}

// Adds its members to `fish`. They wait beyond one `side`, and swim in after `delay` seconds.
pub fn Shoal.new(
  edit fish: List<Fish>,
  species: Species,
  size: Size,
  side: F32,
  delay: Int,
) -> Shoal {
  shoal = Shoal {
    species,
    members: List.filled_by(size, rank => fish.size + rank),
    center: vec2(exit(Lagoon(), side), 20),
    heading: side,
    patience: delay * thoughts_a_second,
  }

  for rank in 0..size { fish.push(Fish(species, shoal.formation(rank, 0))) }
  shoal
}

pub fn exit(lagoon: Lagoon, side: F32) -> F32 {
  lagoon.size.x / 2 + side * (lagoon.size.x / 2 + offing)
}

// ## Moving

pub fn Shoal.swim(edit self, edit habitat: Habitat) {
  way = @destination(habitat) - @center
  is_eager = @bait() is not none
  pace = @species.speed * (if is_eager { 1.7 } else { 0.62 })
  @center += way.normalize_or_zero() * min(way.length(), pace * step_seconds)
  for rank, id in @members {
    habitat.fish[id].haunt = @formation(rank, habitat.time())
    habitat.fish[id].is_eager = is_eager
  }
}

// It keeps to the open water. During a visit, those that are done circle there above the station.
fn Shoal.destination(self, habitat: Habitat) -> Vec2 {
  phase = habitat.time() * 0.45 + F32(Int(@species)) * 2
  if @bait() is some(at) { return at + direction(phase * 3) * vec2(6, 2) }

  lane = habitat.lagoon.size.y * (0.18 + sin(phase * 0.6) * 0.06)
  if @plan is :visiting(keeper) and habitat.foot(keeper) is some(foot) {
    return vec2(foot.x + sin(phase) * 17, lane)
  }

  vec2(exit(habitat.lagoon, @heading).clamp(@center.x - 30, @center.x + 30), lane)
}

fn Shoal.formation(self, rank: Int, time: F32) -> Vec2 {
  nth = F32(rank)
  @center
    + direction(nth * 2.4) * vec2(0.75, 0.42) * (sqrt(nth) * @species.length)
    + direction(time + nth) * 0.7
}

// The shoal and its plankton keep their places in a window that has been reshaped.
pub fn Shoal.stretch(edit self, factor: Vec2) {
  @center *= factor
  match @plan {
    :herded(at) => @plan = :herded(at * factor)
    :feeding(at) => @plan = :feeding(at * factor)
    :offshore | :cruising | :visiting(_) | :leaving => {}
  }
}

// ## Deciding

pub fn Shoal.think(edit self, edit habitat: Habitat) {
  claim @is_held_as(old self)

  @patience = max(@patience - 1, 0)
  match @plan {
    :offshore => if @patience == 0 { @cruise(habitat.lagoon) }
    :herded(_) => {}
    :cruising | :feeding(_) => if @patience == 0 {
      @go_to(edit habitat, @favorite(habitat, except: none), @members)
    }
    :visiting(keeper) => {
      if habitat.stations.of(keeper) is none {
        @cruise(habitat.lagoon)
      } else if @patience == 0 or @unserved(habitat).is_empty() {
        @go_to(edit habitat, none, @members)
      }
    }
    :leaving => {
      if (@center.x - exit(habitat.lagoon, @heading)).abs() < 1 {
        @adopt(:offshore, 4 + habitat.luck.below(20))
      }
    }
  }
}

fn Shoal.adopt(edit self, plan: Plan, seconds: Int) {
  (@plan, @patience) = (plan, seconds * thoughts_a_second)
}

// It swims toward the middle for a while before it chooses a station.
fn Shoal.cruise(edit self, lagoon: Lagoon) {
  @heading = if @center.x < lagoon.size.x / 2 { 1 } else { -1 }
  @adopt(:cruising, 6)
}

// Sends some of its members to a cleaner. With no cleaner, the shoal leaves the lagoon.
fn Shoal.go_to(edit self, edit habitat: Habitat, choice: Cleaner?, take party: List<ClientId>) {
  for id in party { habitat.fish[id].errand = choice }
  if choice is some(keeper) { @adopt(:visiting(keeper), longest_wait) } else { @adopt(:leaving, 0) }
}

fn Shoal.unserved(self, habitat: Habitat) -> List<ClientId> {
  @members.filter(id => habitat.fish[id].errand is not none)
}

// A shoal is only as trusting as its most doubtful member.
fn Shoal.trust(self, habitat: Habitat, keeper: Cleaner) -> Int {
  @members.map(id => habitat.opinion(id, keeper)).min() else panic("a shoal has members")
}

fn Shoal.favorite(self, habitat: Habitat, except: Cleaner?) -> Cleaner? {
  habitat.stations.open
    .map(station => station.keeper)
    .filter(keeper => except != keeper and @trust(habitat, keeper) >= least_trust)
    .max_by(keeper => @trust(habitat, keeper) - habitat.cost_of_waiting(keeper))
}

// It walks out if one of its own was bitten, or if what it saw has cost the cleaner its trust.
pub fn Shoal.react_to_bite(edit self, edit habitat: Habitat, biter: Cleaner) -> Walkout? {
  claim @is_held_as(old self)

  // A shoal that's held never walks out.
  claim if old @plan is :herded(_) {
    result is none and identical(self, old self) and identical(habitat, old habitat)
  }

  if @plan != :visiting(biter) or not @members.any(id => habitat.is_at(id, biter)) { return none }
  was_bitten = @members.any(id => habitat.ledger.served_by(biter) == id)
  if not was_bitten and @trust(habitat, biter) >= least_trust { return none }

  rival = @favorite(habitat, except: biter)
  @go_to(edit habitat, rival, @unserved(habitat))
  Walkout { species: @species, biter, rival }
}

pub data Walkout { species: Species, biter: Cleaner, rival: Cleaner? }

pub fn Walkout.headline(self) -> Text {
  sequel = @rival.map(keeper => "went to {keeper.title}") else "left the lagoon"
  "The {@species.party} walked out on {@biter.title}, and {sequel}."
}

// ## Being herded

// Where the plankton is that it's after.
pub fn Shoal.bait(self) -> Vec2? {
  if @plan is :herded(at) | :feeding(at) { at } else { none }
}

// The cleaner at whose station the viewer is holding its plankton.
pub fn Shoal.held_at(self, habitat: Habitat) -> Cleaner? {
  if @plan is :herded(bait) { habitat.keeper_near(bait) } else { none }
}

// It has been neither taken nor let go, and any plankton that's held out to it hasn't moved.
pub spec fn Shoal.is_held_as(self, earlier: Shoal) -> Bool {
  @members == earlier.members
    and if @plan is :herded(_) or earlier.plan is :herded(_) { identical(@plan, earlier.plan) }
}

// How hard it is to draw it to a place, as a distance from its nearest fish.
pub fn Shoal.reluctance(self, habitat: Habitat, at: Vec2) -> F32 {
  distance = @members.map(id => (habitat.fish[id].body.at - at).length()).min()
    else panic("a shoal has members")
  if @plan is :visiting(_) and distance > close_by { distance + loyalty } else { distance }
}

pub fn Shoal.follow(edit self, edit habitat: Habitat, bait: Vec2) {
  for id in @members { habitat.fish[id].errand = none }
  @plan = :herded(bait)
}

// If it's let go at a station, it queues there, whatever it thinks of the cleaner.
pub fn Shoal.let_go(edit self, edit habitat: Habitat) {
  :herded(bait) = @plan else return
  if @held_at(habitat) is some(keeper) {
    @visit(edit habitat, keeper)
  } else {
    @adopt(:feeding(bait), 6)
  }
}

pub fn Shoal.visit(edit self, edit habitat: Habitat, keeper: Cleaner) {
  @go_to(edit habitat, keeper, @members)
}
