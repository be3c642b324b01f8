// The reef's books: every parasite, meal, queue and opinion. Other modules can only change a Ledger
// through these methods, so its rules hold however the fish swim. They could still swap it for
// another, which the World's claims rule out.
import ./cleaner { Cleaner }
import ./client { Client, Mouthful, max_parasites }
import ./memory { neutral }
import ./temptation { Temptation }

pub type ClientId = Size

// A throw of a die that has a hundred sides.
pub type Roll = Int where 0 <= it < 100

pub type Ledger {
  pub readonly clients: List<Client>,
  pub readonly hatched: Int = 0,
  meals: List<Int>,
  next_ticket: Int = 0,
} where meals.size == cleaner.count
  // Each parasite that ever hatched is either still on a fish, or was exactly one meal.
  claim @hatched == @clients.sum(fish => fish.parasites) + @meals.sum()
  // A cleaner serves one client at a time.
  claim every i, one in @clients {
    every j, other in @clients {
      if one.place is :served(_) and one.place == other.place { i == j }
    }
  }
  // Whoever joins a queue next comes after all who are waiting.
  claim every fish in @clients {
    if fish.place is :waiting(_) { fish.ticket < @next_ticket }
  }
  // Only a mouthful takes a parasite, lowers an opinion, or counts as a meal or a bite.
  claim every method except [nibble] {
    nobody_loses_anything(old @clients, @clients) and @meals == old @meals
  }
  // A fish keeps its place and its turn until it starts to watch, joins a queue, leaves, or is
  // called.
  claim every method except [watch, join, leave, call_next] { nobody_moves(old @clients, @clients) }

pub spec fn nobody_loses_anything(before: [Client], after: [Client]) -> Bool {
  before.size == after.size and every id, fish in before {
    after[id].parasites >= fish.parasites and every host: Cleaner {
      (was, now) = (fish.memory(host), after[id].memory(host))
      now.opinion >= was.opinion
        and now.bites_felt == was.bites_felt
        and now.bites_seen == was.bites_seen
    }
  }
}

pub spec fn nobody_moves(before: [Client], after: [Client]) -> Bool {
  before.size == after.size and every id, fish in before {
    after[id].place == fish.place and after[id].ticket == fish.ticket
  }
}

spec fn nobody_else_changes(before: [Client], after: [Client], than: ClientId) -> Bool {
  before.size == after.size and every id, fish in before { id == than or after[id] == fish }
}

// It's in a cleaner's queue, or is watching that cleaner from outside it.
pub spec fn looks_on(fish: Client, host: Cleaner) -> Bool {
  fish.place == :waiting(host) or fish.place == :watching(host)
}

pub fn Ledger.new(client_count: Size) -> Ledger {
  Ledger { clients: List.filled(client_count, Client {}), meals: List.filled(cleaner.count, 0) }
}

// ## Questions

pub fn Ledger.meals_of(self, host: Cleaner) -> Int { @meals[host.index()] }

pub fn Ledger.bites_of(self, host: Cleaner) -> Int {
  @clients.sum(fish => fish.memory(host).bites_felt)
}

pub fn Ledger.served_by(self, host: Cleaner) -> ClientId? {
  @clients.find_where(fish => fish.place == :served(host))
}

pub fn Ledger.spectators(self, host: Cleaner) -> Size {
  claim result == @clients.count(fish => looks_on(fish, host))

  @clients.count(fish => fish.is_spectator(host))
}

// No fish is on a cleaner's stage, or in its queue.
pub fn Ledger.is_deserted(self, host: Cleaner) -> Bool {
  claim result
    == every fish in @clients { fish.place != :served(host) and fish.place != :waiting(host) }

  @clients.all(fish => fish.host() != host)
}

// Those who are waiting, in the order that they came.
pub fn Ledger.queue(self, host: Cleaner) -> List<ClientId> {
  claim result.size == @clients.count(fish => fish.place == :waiting(host))
  claim every id in result { id < @clients.size and @clients[id].place == :waiting(host) }
  claim every id, fish in @clients {
    if fish.place == :waiting(host) { result.has(id) }
  }

  claim every later in 0..result.size {
    every earlier in 0..later {
      @clients[result[earlier]].ticket <= @clients[result[later]].ticket
    }
  }

  var waiting = List<ClientId>()
  for id, fish in @clients {
    if fish.place == :waiting(host) { waiting.push(id) }
  }

  waiting.sorted_by(id => @clients[id].ticket)
}

// ## For the claims of whoever holds a Ledger, and so could swap it for another

// Fish may have joined or left a queue, but every parasite, meal and memory is as it was.
pub spec fn Ledger.has_same_accounts(self, earlier: Ledger) -> Bool {
  @hatched == earlier.hatched
    and @meals == earlier.meals
    and @clients.size == earlier.clients.size
    and every id, fish in earlier.clients {
      @clients[id].parasites == fish.parasites and @clients[id].memories == fish.memories
    }
}

// Fish may have started or stopped watching, but nothing else has changed.
pub spec fn Ledger.has_same_queues(self, earlier: Ledger) -> Bool {
  @has_same_accounts(earlier) and every id, fish in earlier.clients {
    @clients[id].ticket == fish.ticket
      and if fish.place is :waiting(_) | :served(_) {
        @clients[id].place == fish.place
      } else {
        @clients[id].place is :away | :watching(_)
      }
  }
}

// Only a fish that's on a stage has lost a parasite.
pub spec fn Ledger.only_clients_are_cleaned(self, earlier: Ledger) -> Bool {
  @clients.size == earlier.clients.size and every id, fish in @clients {
    fish.place is :served(_) or fish.parasites >= earlier.clients[id].parasites
  }
}

// No hatching, meal or bite has been forgotten, and any opinion that's lower has a new bite to show
// for it.
pub spec fn Ledger.follows(self, earlier: Ledger) -> Bool {
  @hatched >= earlier.hatched
    and (every host: Cleaner { @meals_of(host) >= earlier.meals_of(host) })
    and @clients.size == earlier.clients.size
    and every id, fish in earlier.clients {
      every host: Cleaner {
        (was, now) = (fish.memory(host), @clients[id].memory(host))
        now.bites_felt >= was.bites_felt
          and now.bites_seen >= was.bites_seen
          and (now.opinion >= was.opinion
            or now.bites_felt > was.bites_felt
            or now.bites_seen > was.bites_seen)
      }
    }
}

// A fish only thinks less of a cleaner if it's at that station, where the client has a new bite.
pub spec fn Ledger.only_witnesses_object(self, earlier: Ledger) -> Bool {
  @clients.size == earlier.clients.size and every id, fish in @clients {
    every host: Cleaner {
      if fish.opinion(host) < earlier.clients[id].opinion(host) {
        (fish.place == :served(host) or looks_on(fish, host)) and any victim, client in @clients {
          client.place == :served(host)
            and client.memory(host).bites_felt > earlier.clients[victim].memory(host).bites_felt
        }
      }
    }
  }
}

// A cleaner has had no meal, and no fish has felt it bite.
pub spec fn Ledger.has_eaten_nothing_since(self, earlier: Ledger, host: Cleaner) -> Bool {
  @meals_of(host) == earlier.meals_of(host)
    and @clients.size == earlier.clients.size
    and every id, fish in earlier.clients {
      @clients[id].memory(host).bites_felt == fish.memory(host).bites_felt
    }
}

// What a cleaner has eaten in a moment that's too short for two mouthfuls: 1 for a meal, and 2 for
// a bite that a fish felt.
pub spec fn Ledger.food_since(self, earlier: Ledger, host: Cleaner) -> Int {
  has_bitten = any id, fish in earlier.clients {
    id < @clients.size and @clients[id].memory(host).bites_felt > fish.memory(host).bites_felt
  }

  @meals_of(host) - earlier.meals_of(host) + (if has_bitten { 2 } else { 0 })
}

// ## Changes

// A parasite hatches on a client, unless it has no room for another.
pub fn Ledger.infest(edit self, id: ClientId) {
  require id < @clients.size
  spec fish = old @clients[id]
  claim nobody_else_changes(old @clients, @clients, than: id)
  claim @clients[id].parasites == min(fish.parasites + 1, max_parasites)
  claim @clients[id].memories == fish.memories

  if @clients[id].parasites == max_parasites { return }
  @clients[id].parasites += 1
  @hatched += 1
}

// A fish starts to watch a cleaner, unless it has a place at a station already.
pub fn Ledger.watch(edit self, id: ClientId, host: Cleaner) {
  require id < @clients.size
  spec fish = old @clients[id]
  claim nobody_else_changes(old @clients, @clients, than: id)
  claim @clients[id]
    == if fish.place == :away { Client { ..fish, place: :watching(host) } } else { fish }

  if @clients[id].place == :away { @clients[id].place = :watching(host) }
}

// A client goes to the back of a queue, unless it's in that queue or on that stage already.
pub fn Ledger.join(edit self, id: ClientId, host: Cleaner) {
  require id < @clients.size
  spec fish = old @clients[id]
  claim nobody_else_changes(old @clients, @clients, than: id)
  claim @clients[id].host() == host
  claim if fish.place == :waiting(host) or fish.place == :served(host) {
    @clients[id] == fish
  } else {
    @clients[id] == Client { ..fish, place: :waiting(host), ticket: @clients[id].ticket }
      and every other in old @clients {
        if other.place is :waiting(_) { other.ticket < @clients[id].ticket }
      }
  }

  if @clients[id].host() == host { return }
  @clients[id].place = :waiting(host)
  @clients[id].ticket = @next_ticket
  @next_ticket += 1
}

pub fn Ledger.leave(edit self, id: ClientId) {
  require id < @clients.size
  claim nobody_else_changes(old @clients, @clients, than: id)
  claim @clients[id] == Client { ..old @clients[id], place: :away }

  @clients[id].place = :away
}

// A cleaner that's free starts to serve the client that has waited longest.
pub fn Ledger.call_next(edit self, host: Cleaner) {
  // Nothing changes but that a fish goes from the front of this cleaner's queue to its stage.
  claim every id, fish in old @clients {
    if @clients[id] != fish {
      fish.place == :waiting(host)
        and @clients[id] == Client { ..fish, place: :served(host) }
        and every other in old @clients {
          if other.place == :waiting(host) { fish.ticket <= other.ticket }
        }
    }
  }

  // It never drops a client, or stays idle while someone waits.
  claim every id, fish in old @clients {
    if fish.place is :served(_) { @clients[id].place == fish.place }
  }

  claim if (old @clients).any(fish => fish.place == :waiting(host)) {
    @clients.any(fish => fish.place == :served(host))
  }

  if @served_by(host) is not none { return }
  first = @queue(host).first() else return
  @clients[first].place = :served(host)
}

// A grudge against this cleaner softens by one point.
pub fn Ledger.forgive(edit self, id: ClientId, host: Cleaner) {
  require id < @clients.size
  spec fish = old @clients[id]
  claim nobody_else_changes(old @clients, @clients, than: id)
  claim @clients[id].parasites == fish.parasites
  claim every judged: Cleaner {
    @clients[id].opinion(judged)
      == fish.opinion(judged)
        + (if judged == host and fish.opinion(host) < neutral { 1 } else { 0 })
  }

  @clients[id] = @clients[id].softened(host)
}

// A cleaner takes one mouthful from its client, if it has a client with a parasite left.
pub fn Ledger.nibble(edit self, host: Cleaner, temptation: Temptation, roll: Roll) -> Mouthful? {
  spec before = old @clients
  spec audience = before.count(fish => looks_on(fish, host))

  claim (result is not none)
    == before.any(fish => fish.place == :served(host) and fish.parasites > 0)

  // The audience that holds a cleaner back is everyone who is waiting for it or watching it.
  claim if result is some(taken) {
    (taken == :slime) == (roll < temptation.bite_chance(audience))
  }

  // An honest mouthful is one parasite off the client, and one meal for this cleaner. A bite is
  // neither.
  claim @clients.size == before.size
  claim every id, fish in before {
    @clients[id].parasites
      == fish.parasites - (if result == :parasite and fish.place == :served(host) { 1 } else { 0 })
  }

  claim every eater: Cleaner {
    @meals_of(eater)
      == (old self).meals_of(eater) + (if result == :parasite and eater == host { 1 } else { 0 })
  }

  // Only those who felt or saw a bite think less of anyone, and only of the cleaner that bit.
  claim every id, fish in before {
    every judged: Cleaner {
      if @clients[id].opinion(judged) < fish.opinion(judged) {
        result == :slime
          and judged == host
          and (fish.place == :served(host) or looks_on(fish, host))
      }
    }
  }

  // Nobody at the station misses a bite.
  claim every id, fish in before {
    if result == :slime and (fish.place == :served(host) or looks_on(fish, host)) {
      @clients[id].opinion(host) < fish.opinion(host) or @clients[id].opinion(host) == 0
    }
  }

  // The client remembers it as a bite that it felt, and the audience as one that they saw.
  claim every id, fish in before {
    every biter: Cleaner {
      (was, now) = (fish.memory(biter), @clients[id].memory(biter))
      bites = if result == :slime and biter == host { 1 } else { 0 }
      now.bites_felt == was.bites_felt + (if fish.place == :served(host) { bites } else { 0 })
        and now.bites_seen == was.bites_seen + (if looks_on(fish, host) { bites } else { 0 })
    }
  }

  // A watcher takes it just as the queue does.
  claim every id, fish in before {
    if result is some(taken) and looks_on(fish, host) {
      was = fish.opinion(host)
      @clients[id].opinion(host)
        == if taken == :slime { max(was - 18, 0) } else { min(was + 1, 100) }
    }
  }

  served = try @served_by(host)
  if @clients[served].parasites == 0 { return none }

  mouthful: Mouthful = if roll < temptation.bite_chance(@spectators(host)) {
    :slime
  } else {
    :parasite
  }

  @clients = @clients.map(fish => fish.after(mouthful, host))
  if mouthful == :parasite {
    @clients[served].parasites -= 1
    @meals[host.index()] += 1
  }

  mouthful
}
