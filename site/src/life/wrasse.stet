// A cleaner at work.
import random { Rng }
import shading { Vec2, sin, vec2 }
import ../rules/cleaner { Cleaner }
import ../rules/client { Mouthful }
import ../rules/hunger { Belly }
import ../rules/ledger { ClientId, Ledger }
import ../rules/temptation { Freedom, Percent, Temptation }
import ./habitat { Habitat }
import ./lagoon { Lagoon, steps_a_second }
import ./queue
import ./shoal
import ./swimmer { Swimmer }

pub const length: F32 = 6.0

const steps_a_mouthful = 36
const wariness_a_walkout = 12

// The steps that a cleaner has spent on its next mouthful.
pub type Effort = Int where 0 <= it < steps_a_mouthful

// `abandoned` is the spot of the station that it gave up, until it's planted again.
pub data Wrasse {
  keeper: Cleaner,
  body: Swimmer,
  wariness: Percent = 0,
  effort: Effort = 0,
  belly: Belly = hunger.content,
  abandoned: Vec2? = none,
}

// One mouthful, and how it came about.
pub data Service {
  keeper: Cleaner,
  mouthful: Mouthful,
  freedom: Freedom,
  spectators: Size,
  at: Vec2,
}

pub fn Wrasse.temptation(self, freedom: Freedom) -> Temptation {
  Temptation { greed: @keeper.greed, wariness: @wariness, freedom }
}

pub fn Wrasse.lose_customers(edit self, count: Size) {
  claim @wariness >= old @wariness

  @wariness = min(@wariness + count * wariness_a_walkout, 100)
}

// Wariness wears off by the clock alone, so a crowd can't make a cleaner bolder by that route.
pub spec fn calmed(wariness: Int, steps: Int) -> Int {
  if wariness > 0 and steps % steps_a_second == 0 { wariness - 1 } else { wariness }
}

// A belly as the clock leaves it. The numbers are written out, so that a slip in the code that this
// judges can't change the claims with it.
pub spec fn clocked(belly: Int, steps: Int, has_station: Bool) -> Int {
  if steps % 120 != 0 { return belly }
  if has_station { max(belly - 1, 0) } else if belly < 50 { belly + 1 } else { belly }
}

pub spec fn Wrasse.has_same_temper(self, earlier: Wrasse) -> Bool {
  @wariness == earlier.wariness and @effort == earlier.effort
}

// It's no bolder than the clock has made it, and at most one step nearer its next mouthful.
pub spec fn Wrasse.is_one_turn_after(self, earlier: Wrasse, steps: Int) -> Bool {
  @wariness >= calmed(earlier.wariness, steps)
    and (@effort == earlier.effort or @effort == (earlier.effort + 1) % steps_a_mouthful)
}

// What the clock does to a cleaner in one step, whether or not it has a station.
pub fn Wrasse.pass_time(edit self, steps: Int, has_station: Bool) {
  claim @keeper == old @keeper and @effort == old @effort
  claim @wariness == calmed(old @wariness, steps)
  claim @belly == clocked(old @belly, steps, has_station)

  if steps % steps_a_second == 0 { @wariness = max(@wariness - 1, 0) }
  if steps % (hunger.seconds_a_tick * steps_a_second) == 0 {
    @belly = hunger.after_tick(@belly, has_station)
  }
}

// It darts at its client's next parasite, or dances over its coral to attract one.
pub fn Wrasse.swim(edit self, habitat: Habitat, foot: Vec2) {
  claim identical(self, Wrasse { ..old self, body: @body })

  if @client_on_stage(habitat) is some(id) {
    left = habitat.parasites(id)
    parasite = habitat.fish[id].parasite_place(max(left - 1, 0))
    backing_off = 1.15 + sin(F32(@effort) / F32(steps_a_mouthful) * 5) * 0.4
    side = vec2(if left / 2 % 2 == 0 { 2.8 } else { -2.8 }, 1.3)
    @body.swim(parasite + side * backing_off, 34, parasite, agility: 14)
  } else {
    beat = habitat.time() + F32(@keeper.index())
    dance = queue.stage(foot) + vec2(sin(beat * 1.1) * 4.5, sin(beat * 4.4) * 1.4 + 1)
    @body.swim(dance, 60, dance, agility: 7)
  }
}

// Once it has given up, it leaves by the nearer side, slowly enough to be noticed.
pub fn Wrasse.swim_off(edit self, lagoon: Lagoon) {
  claim identical(self, Wrasse { ..old self, body: @body })

  spot = @abandoned else return
  beyond = vec2(shoal.exit(lagoon, if spot.x < 0.5 { -1 } else { 1 }), lagoon.size.y * 0.18)
  @body.swim(beyond, 13, beyond)
}

// The client that it has called, once that one has swum up.
pub fn Wrasse.client_on_stage(self, habitat: Habitat) -> ClientId? {
  id = try habitat.ledger.served_by(@keeper)
  stage = queue.stage(try habitat.foot(@keeper))
  if (habitat.fish[id].body.at - stage).length() < 4 { id } else { none }
}

// What a hundred-sided die is about to show.
pub spec fn next_roll(luck: Rng) -> Int {
  var die = luck
  roll = die.below(100)
  roll
}

// Works on its client for one step, and returns the mouthful if it takes one.
pub fn Wrasse.work(edit self, edit habitat: Habitat, id: ClientId, freedom: Freedom) -> Service? {
  spec audience = old habitat.ledger.spectators(@keeper)
  spec urge = Temptation { greed: old @keeper.greed, wariness: old @wariness, freedom }

  // It works at one pace, and in one mood, whatever its audience.
  claim @keeper == old @keeper and @wariness == old @wariness
  claim @effort == (old @effort + 1) % steps_a_mouthful
  claim (result is not none)
    == (@effort == 0
      and (old habitat.ledger.clients).any(
        fish => fish.place == :served(@keeper) and fish.parasites > 0
      ))

  // The audience has no say in the temptation or the die, but only in the chance.
  claim Ledger.nibble.calls.size == if @effort == 0 { 1 } else { 0 }
  claim before Ledger.nibble(books, host, temptation, roll) {
    identical(books, old habitat.ledger)
      and host == old @keeper
      and temptation == urge
      and roll == next_roll(old habitat.luck)
  }

  claim if result is some(service) {
    (service.mouthful == :slime) == (next_roll(old habitat.luck) < urge.bite_chance(audience))
      and (service.keeper, service.freedom, service.spectators) == (@keeper, freedom, audience)
  }

  claim habitat.has_same_layout(old habitat)
  claim if (old habitat).has_queues_in_sight() { habitat.has_queues_in_sight() }
  claim ledger.nobody_moves(old habitat.ledger.clients, habitat.ledger.clients)
  claim habitat.ledger.only_clients_are_cleaned(old habitat.ledger)

  // It's fed by just the mouthful that the ledger shows.
  claim @belly == min(old @belly + habitat.ledger.food_since(old habitat.ledger, @keeper), 100)

  // A cheated client jolts, and every spectator is alarmed. No other fish notices anything.
  claim every other, one in old habitat.fish {
    is_in_audience =
      habitat.ledger.clients.get(other) is some(client) and ledger.looks_on(client, @keeper)
    if result?.mouthful == :slime and (other == id or is_in_audience) {
      if other == id { habitat.fish[other].jolt == 1 } else { habitat.fish[other].alarm == 1 }
    } else {
      identical(habitat.fish[other], one)
    }
  }

  @effort = (@effort + 1) % steps_a_mouthful
  if @effort > 0 { return none }

  mouthful = try habitat.ledger.nibble(@keeper, @temptation(freedom), habitat.luck.below(100))
  @belly = hunger.after_mouthful(@belly, mouthful)
  if mouthful == :slime {
    habitat.fish[id].jolt = 1
    habitat.fish[id].body.velocity = vec2(@body.facing * 22, -20)
    for other, client in habitat.ledger.clients {
      if client.is_spectator(@keeper) { habitat.fish[other].alarm = 1 }
    }
  }

  nose = @body.at + @body.forward() * (length / 2)
  spectators = habitat.ledger.spectators(@keeper)
  Service { keeper: @keeper, mouthful, freedom, spectators, at: nose }
}

// With the same luck, a cleaner that bites before a crowd would have bitten before fewer.
pub proof fn a_crowd_never_tempts(
  worker: Wrasse,
  quiet: Habitat,
  crowded: Habitat,
  id: ClientId,
  freedom: Freedom,
) {
  require quiet.luck == crowded.luck
  require quiet.ledger.spectators(worker.keeper) <= crowded.ledger.spectators(worker.keeper)
  claim not (next_mouthful(worker, crowded, id, freedom) == :slime
    and next_mouthful(worker, quiet, id, freedom) == :parasite)
}

// With the same luck, a cleaner that bites on one belly would have bitten on any other.
pub proof fn a_belly_has_no_say(
  worker: Wrasse,
  belly: Belly,
  habitat: Habitat,
  id: ClientId,
  freedom: Freedom,
) {
  spec twin = Wrasse { ..worker, belly }
  claim twin.temptation(freedom) == worker.temptation(freedom)
  claim not (next_mouthful(worker, habitat, id, freedom) == :slime
    and next_mouthful(twin, habitat, id, freedom) == :parasite)
}

spec fn next_mouthful(
  worker: Wrasse,
  habitat: Habitat,
  id: ClientId,
  freedom: Freedom,
) -> Mouthful? {
  var twin = worker, water = habitat
  service = twin.work(edit water, id, freedom)
  service?.mouthful
}
