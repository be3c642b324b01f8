// The opening, as other tests take it for granted.
//
// Any change to how fish swim or choose, or to how often the die is thrown, gives the same seed a
// different reef. Each test that needs the opening to fall out one way says so, in a comment that
// begins with "Luck". If one of those fails while these pass, a rule is broken. If these fail too,
// the luck has changed. So see that the reef was meant to change, and then find that test a place
// or a moment of which its comment is true again.
import ../rules/cleaner { Cleaner }
import ./reports
import ./world { World }

const first_three: List<Cleaner> = [:nip, :pearl, :ziggy]

// The meals and bites of each of the first three cleaners.
fn diets(world: World) -> List<(Int, Int)> {
  ledger = world.habitat.ledger
  first_three.map(keeper => (ledger.meals_of(keeper), ledger.bites_of(keeper)))
}

test "the opening's luck is as it was" {
  world = World.opening()
  expect world.habitat.steps == 121 * 60
  expect reports.all(world).map(report => (Int(report.spectators), Int(report.risk())))
    == [(2, 18), (5, 1), (5, 4)]
  expect diets(world) == [(124, 15), (130, 2), (134, 6)]
}

test "the luck of the ten minutes after the opening is as it was" {
  var world = World.opening()
  world.run(600)
  expect diets(world) == [(644, 154), (737, 12), (635, 63)]
}
