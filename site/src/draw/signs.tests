import ../life/staging { gather, serve }
import ../rules/client { Mouthful }
import ./mark { Symbol }

// Nip is serving fish 0, with 1 and 2 queuing, and Ziggy is serving 3, with 4 queuing. Fish 5 is
// on its way to Nip, and fish 6 has no errand. Each is in a place of its own.
fn two_queues() -> Habitat {
  var habitat = Habitat(List.filled_by(7, id => Fish(:anthias, place_of(id))), 1)
  gather(edit habitat, :nip, [0, 1, 2])
  gather(edit habitat, :ziggy, [3, 4])
  habitat.fish[5].errand = :nip
  habitat
}

fn place_of(id: Int) -> Vec2 { vec2(20 + F32(id) * 15, 60) }

fn drawn(habitat: Habitat, symbol: Symbol) -> List<Mark> {
  behind_fish(habitat).filter(one => one.symbol == symbol)
}

test "each spectator has a line of sight to its own cleaner's stage, and no other fish has" {
  rays = drawn(two_queues(), :ray)
  (nip, ziggy) = (vec2(42.24, 54.9), vec2(139.04, 62.6))
  expect rays.map(ray => ray.at) == [1, 2, 4].map(id => place_of(id))
  for index, stage in [nip, nip, ziggy] {
    expect (rays[index].at + rays[index].span - stage).length() < 0.01
    expect rays[index].color == white and rays[index].amount > 0.2
  }
}

test "only an alarmed spectator's line flares red" {
  var habitat = two_queues()
  habitat.fish[2].alarm = 1
  [calm, alarmed, elsewhere] = drawn(habitat, :ray) else panic("three are queuing")
  expect calm.color == white and elsewhere.color == white
  expect alarmed.color.r > 0.9 and alarmed.color.g < 0.1 and alarmed.color.b < 0.1
  expect alarmed.radius > 2 * calm.radius and alarmed.amount > 2 * calm.amount
}

test "each fish at a station glows with its own opinion of that cleaner, and no other fish glows" {
  var habitat = two_queues()
  serve(edit habitat, :nip, :slime)
  serve(edit habitat, :ziggy, :parasite, times: 10)
  glows = drawn(habitat, :glow)
  expect glows.map(glow => glow.at) == [0, 1, 2, 3, 4].map(id => place_of(id))
  expect glows.map(glow => glow.color)
    == [10, 32, 32, 80, 60].map(opinion => tints.of_opinion(opinion))
}

test "a watcher has the face, the glow and the line of sight that it would have in the queue" {
  var watching = two_queues(), queuing = two_queues()
  watching.ledger.watch(6, :nip)
  queuing.ledger.join(6, :nip)
  mouthful = each(Mouthful.parasite, Mouthful.slime)
  serve(edit watching, :nip, mouthful)
  serve(edit queuing, :nip, mouthful)
  expect drawn(watching, :ray).size == 4 and faces(watching).size == 6
  expect behind_fish(watching) == behind_fish(queuing) and faces(watching) == faces(queuing)
}
