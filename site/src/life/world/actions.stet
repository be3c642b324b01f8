// What the viewer can do to the reef. Each action can change who is watching, and so ends in a
// recount. watchers.stet has those rules.
part of world

// Whatever is at a station keeps its place there, and the rest keeps its place in the window.
pub fn World.resize(edit self, aspect: F32) {
  reshaped = Lagoon(aspect)
  if reshaped == @habitat.lagoon { return }

  for id, client in @habitat.ledger.clients {
    @habitat.fish[id].body.at = @habitat.carry(@habitat.fish[id].body.at, client.host(), reshaped)
  }

  for edit worker in @wrasses {
    worker.body.at = @habitat.carry(worker.body.at, worker.keeper, reshaped)
  }

  for edit echo in @echoes {
    echo.service.at = @habitat.carry(echo.service.at, echo.service.keeper, reshaped)
  }

  for edit shoal in @shoals { shoal.stretch(reshaped.size / @habitat.lagoon.size) }
  @habitat.lagoon = reshaped

  // Rounding could take a fish from the very edge of sight to just beyond it.
  @habitat.dismiss_out_of_sight()
  watchers.recount(edit @habitat, @shoals)
}

pub fn World.can_plant(self, keeper: Cleaner) -> Bool {
  not @habitat.stations.has(keeper) and not hunger.is_hungry(@belly(keeper))
}

pub fn World.first_to_plant(self) -> Cleaner? {
  Cleaner.all.first_where(keeper => @can_plant(keeper))
}

pub fn World.plant_station(edit self, keeper: Cleaner, spot: Vec2) -> Bool {
  claim result
    == (old @belly(keeper) >= 25
      and not old @habitat.stations.has(keeper)
      and old @habitat.stations.has_room(keeper, spot, @habitat.lagoon))
  claim if result { @habitat.stations.has(keeper) } else { identical(self, old self) }
  claim @habitat.ledger.has_same_queues(old @habitat.ledger)

  if not @can_plant(keeper) { return false }
  if not @habitat.stations.plant(keeper, spot, @habitat.lagoon) { return false }
  edit worker = @wrasses[keeper.index()]
  worker.body = Swimmer { at: queue.stage(@habitat.lagoon.place(spot)) }
  worker.abandoned = none
  watchers.recount(edit @habitat, @shoals)
  true
}

pub fn World.move_station(edit self, keeper: Cleaner, spot: Vec2) {
  from = @habitat.foot(keeper) else return
  @habitat.stations.move(keeper, spot, @habitat.lagoon)
  to = @habitat.foot(keeper) else return
  @wrasses[keeper.index()].body.at += to - from
  @habitat.dismiss_out_of_sight()
  watchers.recount(edit @habitat, @shoals)
}

pub fn World.close_station(edit self, keeper: Cleaner) {
  // It disturbs no other cleaner's client, queue or watchers, and puts no fish in a queue.
  claim every id, fish in old @habitat.ledger.clients {
    now = @habitat.ledger.clients[id]
    now.ticket == fish.ticket
      and if fish.cleaner_in_view() is some(other) and other != keeper {
        now.place == fish.place
      } else {
        now.place is :away | :watching(_)
      }
  }

  @habitat.stations.close(keeper)
  @habitat.dismiss_out_of_sight()
  watchers.recount_after_closing(edit @habitat, @shoals, keeper)
}

// The shoals' indexes, starting with the one that would most readily answer a call from here.
fn World.shoals_by_readiness(self, at: Vec2) -> List<Size> {
  indexes = List.filled_by(@shoals.size, index => Size(index))
  indexes.sorted_by(index => @shoals[index].reluctance(@habitat, at))
}

// It's the nearest, but for those that are visiting a station, which are harder to draw away.
pub fn World.readiest_shoal(self, at: Vec2) -> Size { @shoals_by_readiness(at)[0] }

pub fn World.lure_shoal(edit self, index: Size, at: Vec2) {
  @shoals[index].follow(edit @habitat, at)
  watchers.recount_after_luring(edit @habitat, @shoals, @shoals[index])
}

pub fn World.release_shoal(edit self, index: Size) {
  @shoals[index].let_go(edit @habitat)
  watchers.recount(edit @habitat, @shoals)
}

// Sends a station the readiest shoal that isn't visiting it already.
pub fn World.call_shoal(edit self, keeper: Cleaner) {
  foot = @habitat.foot(keeper) else return
  chosen = @shoals_by_readiness(foot).first_where(index => @shoals[index].plan != :visiting(keeper))
    else return
  @shoals[chosen].visit(edit @habitat, keeper)
  watchers.recount(edit @habitat, @shoals)
}
