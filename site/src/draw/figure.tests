import shading { vec2 }
import ../life/world { with_belly }
import ../rules/hunger { Belly }

// How many of 100 evenly spaced points down the middle of a cleaner's figure are painted.
fn girth(belly: Belly) -> Int {
  figure = of_cleaner(Wrasse { keeper: :nip, body: Swimmer { at: Vec2.zero() }, belly })
  List
    .filled_by(100, k => vec2(0.2, F32(k - 50) / 100))
    .count(point => figure.paint(point, 0.01).a > 0.9)
}

test "a cleaner is painted plumper the fuller it is" {
  expect girth(0) < girth(25) < girth(50) < girth(75) < girth(100)
  expect girth(100) > girth(0) * 3 / 2
}

test "a cleaner that gives up is drawn as it swims off, and one that the viewer closes isn't" {
  var world = with_belly(World(1), :nip, 0)
  world.close_station(:pearl)
  world.run(1)
  expect world.quitters == [:nip]
  cleaners = all(world).filter(figure => figure.species is none)
  expect cleaners.map(figure => figure.tint) == [tints.of_cleaner(:ziggy), tints.of_cleaner(:nip)]
  expect cleaners[1].body == world.wrasse(:nip).body
}
