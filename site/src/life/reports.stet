// What the panels say about a station.
import shading { Vec2, vec2 }
import ../rules/cleaner { Cleaner }
import ../rules/hunger { Belly }
import ../rules/ledger
import ../rules/temptation { Freedom, Percent, Temptation }
import ./queue
import ./stations { Market, Station }
import ./world { World }

// `spot` is where its label goes. An idle cleaner's `temptation` is toward a captive client.
pub data Report {
  key keeper: Cleaner,
  spot: Vec2,
  market: Market,
  has_client: Bool,
  spectators: Size,
  temptation: Temptation,
  belly: Belly,
}

pub fn all(world: World) -> List<Report> {
  world.habitat.stations.open.map(station => of_station(world, station))
}

fn of_station(world: World, station: Station) -> Report {
  // Each fish that queues or watches is counted once.
  claim result.spectators
    == world.habitat.ledger.clients.count(fish => ledger.looks_on(fish, station.keeper))

  // The risk on a label is the one that `Wrasse.work` rolls against.
  claim every id, fish in world.habitat.ledger.clients {
    if fish.place == :served(station.keeper) {
      urge = Temptation {
        greed: station.keeper.greed,
        wariness: world.wrasse(station.keeper).wariness,
        freedom: world.freedom(id),
      }

      result.has_client
        and result.spectators == world.habitat.ledger.spectators(station.keeper)
        and result.risk() == urge.bite_chance(result.spectators)
    }
  }

  (habitat, keeper) = (world.habitat, station.keeper)
  client = habitat.ledger.served_by(keeper)
  freedom: Freedom = client.map(id => world.freedom(id)) else :captive
  Report {
    keeper,
    spot: (queue.stage(habitat.lagoon.place(station.spot)) - vec2(0, 6)) / habitat.lagoon.size,
    market: habitat.stations.market(station),
    has_client: client is not none,
    spectators: habitat.ledger.spectators(keeper),
    temptation: world.wrasse(keeper).temptation(freedom),
    belly: world.belly(keeper),
  }
}

pub fn Report.risk(self) -> Percent { @temptation.bite_chance(@spectators) }
