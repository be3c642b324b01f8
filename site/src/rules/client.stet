// A fish that comes to be cleaned, as the rules see it.
import ./cleaner { Cleaner }
import ./memory { Memory, Witness }
import ./temptation { Percent }

pub const max_parasites = 8

pub type Parasites = Int where 0 <= it <= max_parasites
pub type Mouthful = parasite | slime

// A fish that's `watching` is held there by the viewer. It sees what the queue sees, but isn't in
// it. Both are spectators, and a fish has only one place, so it can't count twice.
pub type Place = away | watching(Cleaner) | waiting(Cleaner) | served(Cleaner)

// Of the clients that wait for one cleaner, the one with the lowest `ticket` came first.
pub data Client {
  parasites: Parasites = 0,
  place: Place = :away,
  ticket: Int = 0,
  memories: [Memory; cleaner.count] = [Memory(); cleaner.count],
}

pub fn Client.memory(self, of: Cleaner) -> Memory { @memories[of.index()] }

pub fn Client.opinion(self, of: Cleaner) -> Percent { @memory(of).opinion }

// The cleaner that it's waiting for, or being served by.
pub fn Client.host(self) -> Cleaner? {
  match @place {
    :away | :watching(_) => none
    :waiting(host) | :served(host) => host
  }
}

// The cleaner whose mouthfuls it feels or sees.
pub fn Client.cleaner_in_view(self) -> Cleaner? {
  if @place is :watching(watched) { watched } else { @host() }
}

pub fn Client.is_spectator(self, of: Cleaner) -> Bool {
  @place == :waiting(of) or @place == :watching(of)
}

// The client as it is once a cleaner has taken a mouthful, whether from it or from another fish.
pub fn Client.after(self, mouthful: Mouthful, taken_by: Cleaner) -> Client {
  if @cleaner_in_view() != taken_by { return self }

  witness: Witness = if @place is :served(_) { :felt } else { :seen }
  var memories = @memories
  memories[taken_by.index()] = match mouthful {
    :parasite => @memory(taken_by).after_meal(witness)
    :slime => @memory(taken_by).after_bite(witness)
  }

  Client { ..self, memories }
}

pub fn Client.softened(self, toward: Cleaner) -> Client {
  var memories = @memories
  memories[toward.index()] = @memory(toward).softened()
  Client { ..self, memories }
}
