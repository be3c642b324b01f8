import ./staging { disperse, gather, serve }

fn three_tangs() -> (Shoal, Habitat) {
  var fish = List<Fish>()
  shoal = Shoal(edit fish, :blue_tang, 3, side: -1, delay: 0)
  var habitat = Habitat(fish, 1)
  for id in shoal.members { habitat.ledger.infest(id) }
  (shoal, habitat)
}

// No cleaner works here, so a queue never moves.
fn run(edit shoal: Shoal, edit habitat: Habitat, seconds: Int) {
  for step in 0..seconds * 60 {
    if step % 15 == 0 { shoal.think(edit habitat) }
    shoal.swim(edit habitat)
    habitat.step()
  }
}

fn bite(edit shoal: Shoal, edit habitat: Habitat) -> Cleaner {
  :visiting(biter) = shoal.plan else panic("the shoal has chosen no cleaner")
  expect habitat.ledger.spectators(biter) == 3
  gather(edit habitat, biter, shoal.members)
  serve(edit habitat, biter, :slime)
  sequel = if habitat.stations.open.count(station => shoal.trust(habitat, station.keeper) == 50)
      == 0 {
    "left the lagoon."
  } else {
    "went to "
  }

  walkout = shoal.react_to_bite(edit habitat, biter) else panic("the shoal stayed")
  expect walkout.headline().starts_with("The blue tangs walked out on {biter.title}, and {sequel}")
  biter
}

test "a bitten shoal takes its business elsewhere, and leaves when it trusts nobody" {
  var (shoal, habitat) = three_tangs()
  var biters = Set<Cleaner>()
  for _ in 0..3 {
    run(edit shoal, edit habitat, 15)
    biters.add(bite(edit shoal, edit habitat))
  }

  expect biters.size == 3 and shoal.plan == :leaving
  expect habitat.fish.all(one => one.errand is none)
}

test "a shoal chooses again when its station closes" {
  var (shoal, habitat) = three_tangs()
  run(edit shoal, edit habitat, 15)
  :visiting(first) = shoal.plan else panic("the shoal has chosen no cleaner")
  habitat.stations.close(first)
  run(edit shoal, edit habitat, 8)
  expect shoal.plan is :visiting(second) and second != first
}

test "a shoal gives up on a queue that never moves, and swims out of sight" {
  var (shoal, habitat) = three_tangs()
  run(edit shoal, edit habitat, 82)
  expect shoal.plan == :leaving
  while shoal.plan == :leaving { run(edit shoal, edit habitat, 1) }
  expect habitat.fish.all(one => one.body.at.x < -5 or one.body.at.x > 181)
}

test "a shoal goes to the cleaner that it has seen doing honest work" {
  var (shoal, habitat) = three_tangs()
  honest = each(Cleaner.nip, Cleaner.pearl, Cleaner.ziggy)
  gather(edit habitat, honest, shoal.members)
  serve(edit habitat, honest, :parasite)
  disperse(edit habitat)

  run(edit shoal, edit habitat, 7)
  expect shoal.plan == :visiting(honest)
}

const stranger = 3

// Three blue tangs, and a fish that isn't one of them.
fn tangs_and_stranger() -> (Shoal, Habitat) {
  var fish = List<Fish>()
  shoal = Shoal(edit fish, :blue_tang, 3, side: -1, delay: 0)
  fish.push(Fish(:anthias, Vec2.zero()))
  (shoal, Habitat(fish, 1))
}

test "between cleaners that it trusts alike, a shoal avoids a queue" {
  var (shoal, habitat) = tangs_and_stranger()
  busy = each(Cleaner.nip, Cleaner.pearl, Cleaner.ziggy)
  habitat.fish[stranger].errand = busy
  run(edit shoal, edit habitat, 7)
  expect shoal.plan is :visiting(chosen) and chosen != busy
}

test "one member's grudge keeps a whole shoal from the only cleaner" {
  var (shoal, habitat) = three_tangs()
  for rival in [Cleaner.pearl, :ziggy] { habitat.stations.close(rival) }
  gather(edit habitat, :nip, [each(0, 1, 2)])
  serve(edit habitat, :nip, :slime)
  disperse(edit habitat)
  run(edit shoal, edit habitat, 7)
  expect shoal.plan == :leaving
}

test "a trusting shoal walks out at the first bite that it feels, or the fourth that it sees" {
  var (shoal, habitat) = tangs_and_stranger()
  (victim, last_straw) = each((0, 1), (stranger, 4))
  shoal.visit(edit habitat, :nip)
  gather(edit habitat, :nip, [victim, 0, 1, 2])
  serve(edit habitat, :nip, :parasite, times: 50)
  for bites in 1..=last_straw {
    serve(edit habitat, :nip, :slime)
    walkout = shoal.react_to_bite(edit habitat, :nip)
    expect (walkout is not none) == (bites == last_straw)
  }

  expect shoal.plan is :visiting(rival) and rival != :nip
}

test "a shoal that's called to a cleaner it distrusts doesn't turn back at a bite that it can't see" {
  var (shoal, habitat) = tangs_and_stranger()
  gather(edit habitat, :nip, shoal.members)
  serve(edit habitat, :nip, :slime)
  disperse(edit habitat)

  shoal.visit(edit habitat, :nip)
  gather(edit habitat, :nip, [stranger])
  serve(edit habitat, :nip, :slime)
  expect shoal.react_to_bite(edit habitat, :nip) is none
  expect shoal.plan == :visiting(:nip)
}
