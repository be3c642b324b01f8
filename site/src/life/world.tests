// Worlds for tests to start from. These helpers write a World's own fields, which no test file but
// this one can lend to others. The World's tests are beside its parts, in world/.
import ./species { Species }
import ./staging

// A reef where no fish takes it into its head to visit a cleaner.
fn quiet_reef() -> World { World { ..World(1), residents: [], shoals: [] } }

// A reef with no residents, and just one shoal.
pub fn alone_with(species: Species) -> World {
  World { ..quiet_reef(), shoals: World(1).shoals.filter(shoal => shoal.species == species) }
}

// The first few residents, which can only reach Nip, are its client and its queue.
pub fn with_line_at_nip(take world: World, size: Size) -> World {
  foot = world.habitat.foot(:nip) else panic("Nip has a station")
  world.residents = World(1).residents[..size]
  for id in 0..size {
    world.habitat.fish[id].body.at = if id == 0 {
      queue.stage(foot)
    } else {
      queue.place(foot, id - 1)
    }

    for _ in 0..8 { world.habitat.ledger.infest(id) }
  }

  staging.gather(edit world.habitat, :nip, world.residents.map(one => one.id))
  world
}

pub fn with_belly(take world: World, keeper: Cleaner, belly: Belly) -> World {
  world.wrasses[keeper.index()].belly = belly
  world
}

pub fn with_a_throw_skipped(take world: World) -> World {
  _ = world.habitat.luck.below(100)
  world
}
