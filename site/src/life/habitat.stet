// What all of the reef's creatures share. It carries each fish on its errand, and keeps the
// Ledger's queues in line with where the fish really are. It leaves the watchers to watchers.stet.
import random { Rng }
import shading { Vec2, vec2 }
import ../rules/cleaner { Cleaner }
import ../rules/ledger { ClientId, Ledger }
import ./fish { Fish }
import ./lagoon { Lagoon, step_seconds, steps_a_second, thoughts_a_second }
import ./queue
import ./stations { Stations }

// How long it takes a fish to pick up a parasite, on average.
const seconds_a_parasite = 13

// A fish has the same index in `fish` as in the ledger.
pub data Habitat {
  fish: List<Fish>,
  ledger: Ledger,
  luck: Rng,
  lagoon: Lagoon = Lagoon(),
  stations: Stations = Stations(),
  steps: Int = 0,
}

pub fn Habitat.new(take fish: List<Fish>, seed: Int) -> Habitat {
  Habitat { ledger: Ledger(fish.size), fish, luck: random.new(seed) }
}

// The time in seconds. It starts again each hour, before an F32 gets too coarse for smooth motion.
pub fn Habitat.time(self) -> F32 { F32(@steps % (3600 * steps_a_second)) * step_seconds }

// The foot of a cleaner's coral, if it has a station.
pub fn Habitat.foot(self, keeper: Cleaner) -> Vec2? {
  @lagoon.place((try @stations.of(keeper)).spot)
}

// The cleaner whose queue is at this place.
pub fn Habitat.keeper_near(self, at: Vec2) -> Cleaner? {
  claim if result is some(found) { @is_at_station(at, found) }

  (keeper, distance) = try @stations.open
    .map(station => (station.keeper, (queue.center(@lagoon.place(station.spot)) - at).length()))
    .min_by(choice => choice.1)
  if distance < queue.arrival { keeper } else { none }
}

pub spec fn Habitat.is_at_station(self, at: Vec2, keeper: Cleaner) -> Bool {
  @foot(keeper) is some(foot) and (queue.center(foot) - at).length() < 23
}

// Where a place will be once the lagoon is reshaped. A station is the same size in any window, so
// what's at one goes along with its coral, and isn't stretched.
pub fn Habitat.carry(self, at: Vec2, keeper: Cleaner?, reshaped: Lagoon) -> Vec2 {
  if keeper is some(host) and @stations.of(host) is some(station) {
    at + (reshaped.place(station.spot) - @lagoon.place(station.spot))
  } else {
    at * (reshaped.size / @lagoon.size)
  }
}

pub fn Habitat.parasites(self, id: ClientId) -> Int { @ledger.clients[id].parasites }

pub fn Habitat.opinion(self, id: ClientId, of: Cleaner) -> Int { @ledger.clients[id].opinion(of) }

pub fn Habitat.is_at(self, id: ClientId, keeper: Cleaner) -> Bool {
  @ledger.clients[id].host() == keeper
}

// Whether a cleaner has a station, and a fish is less than this far from its center.
pub fn Habitat.is_near(self, id: ClientId, keeper: Cleaner, limit: F32) -> Bool {
  @foot(keeper) is some(foot) and (@fish[id].body.at - queue.center(foot)).length() < limit
}

// Each fish that the ledger has on a stage or in a queue is really within sight of that station.
pub spec fn Habitat.has_queues_in_sight(self) -> Bool {
  @fish.size == @ledger.clients.size and every id in 0..@fish.size { @is_in_sight_if_queuing(id) }
}

spec fn Habitat.is_in_sight_if_queuing(self, id: Int) -> Bool {
  if @ledger.clients[id].place is :waiting(keeper) | :served(keeper) { @is_in_sight(id, keeper) }
}

// The distance is written out, so that a change to `queue.sight` can't loosen the claims with it.
pub spec fn Habitat.is_in_sight(self, id: Int, keeper: Cleaner) -> Bool {
  @foot(keeper) is some(foot)
    and @fish.get(id) is some(one)
    and (one.body.at - queue.center(foot)).length() < 34
}

// No fish or station has moved.
pub spec fn Habitat.has_same_layout(self, earlier: Habitat) -> Bool {
  identical(@lagoon, earlier.lagoon)
    and identical(@stations, earlier.stations)
    and @fish.size == earlier.fish.size
    and every id, one in earlier.fish { identical(@fish[id].body.at, one.body.at) }
}

// How many fish are at a station, or on their way there.
pub fn Habitat.customers(self, keeper: Cleaner) -> Int { @fish.count(one => one.errand == keeper) }

// How many points of opinion a fish would give up to avoid this cleaner's queue.
pub fn Habitat.cost_of_waiting(self, keeper: Cleaner) -> Int { @customers(keeper) * 6 }

pub fn Habitat.hatch_parasites(edit self) {
  for id, one in @fish {
    if one.errand is none and @luck.below(seconds_a_parasite * thoughts_a_second) == 0 {
      @ledger.infest(id)
    }
  }
}

pub fn Habitat.dismiss_clean_clients(edit self) {
  for id, client in @ledger.clients {
    if client.place is :served(_) and client.parasites == 0 { @fish[id].errand = none }
  }
}

pub fn Habitat.step(edit self) {
  require @fish.size == @ledger.clients.size
  claim @has_queues_in_sight() and @ledger.has_same_accounts(old @ledger)
  claim identical(@stations, old @stations) and @steps == old @steps + 1

  @steps += 1
  goals = @goals()
  for id, goal in goals {
    // Each fish's place is settled once it has moved, and no later fish disturbs it.
    invariant every done in 0..id { @is_in_sight_if_queuing(done) }

    @swim(id, goal)
    @attend(id)
  }
}

// Where each fish wants to be.
fn Habitat.goals(self) -> List<Vec2> {
  var goals = @fish.map(one => one.haunt)
  for station in @stations.open {
    foot = @lagoon.place(station.spot)
    line = @ledger.queue(station.keeper)
    for rank, id in line { goals[id] = queue.place(foot, rank) }

    var coming = List<ClientId>()
    for id, one in @fish {
      if one.errand == station.keeper and not @is_at(id, station.keeper) { coming.push(id) }
    }

    for nth, id in coming { goals[id] = queue.entrance(foot, line.size + nth) }
    if @ledger.served_by(station.keeper) is some(id) { goals[id] = queue.stage(foot) }
  }

  goals
}

fn Habitat.swim(edit self, id: ClientId, goal: Vec2) {
  interest = @interest(id) else goal
  edit one = @fish[id]
  one.body.swim(goal, one.top_speed(), interest)
  one.jolt = max(one.jolt - step_seconds / 0.8, 0.0)
  one.alarm = max(one.alarm - step_seconds / 1.4, 0.0)
}

// A spectator faces the stage, and a client holds its pose.
fn Habitat.interest(self, id: ClientId) -> Vec2? {
  match @ledger.clients[id].place {
    :away => none
    :watching(keeper) | :waiting(keeper) => queue.stage(try @foot(keeper))
    :served(_) => @fish[id].body.at + vec2(@fish[id].body.facing, -0.3)
  }
}

// A fish is only in a queue while it wants to be, and is near enough to see.
fn Habitat.attend(edit self, id: ClientId) {
  if @fish[id].errand is some(keeper) and @foot(keeper) is not none {
    limit = if @is_at(id, keeper) { queue.sight } else { queue.arrival }
    if @is_near(id, keeper, limit) { @ledger.join(id, keeper) } else { @leave_queue(id) }
  } else {
    @fish[id].errand = none
    @leave_queue(id)
  }
}

fn Habitat.leave_queue(edit self, id: ClientId) {
  if @ledger.clients[id].host() is not none { @ledger.leave(id) }
}

// A station that's closed, or carried away, loses its queue at once. That can't be left to the
// next step, since the reef may be paused.
pub fn Habitat.dismiss_out_of_sight(edit self) {
  require @fish.size == @ledger.clients.size
  claim @has_queues_in_sight() and @ledger.has_same_accounts(old @ledger)

  for id in 0..@fish.size {
    invariant every done in 0..id { @is_in_sight_if_queuing(done) }

    keeper = @ledger.clients[id].host() else continue
    if not @is_near(id, keeper, queue.sight) { @ledger.leave(id) }
  }
}
