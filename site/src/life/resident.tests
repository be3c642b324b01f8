import ./fish { Fish }
import ./staging { disperse, gather, serve }

// Only Nip is in reach of the first home. Pearl and Ziggy are in reach of the other.
const captive_home = home.all[0]
const choosy_home = home.all[3]

// Two fish, with four parasites each.
fn pair(patch: Home) -> (Habitat, List<Resident>) {
  var habitat = Habitat(List.filled(2, Fish(patch.species, Lagoon().place(patch.spot))), 1)
  for k in 0..8 { habitat.ledger.infest(k % 2) }
  (habitat, List.filled_by(2, id => Resident { id, home: patch }))
}

// The first fish is bitten while the second queues.
fn bite(edit habitat: Habitat, residents: [Resident], biter: Cleaner) {
  gather(edit habitat, biter, residents.map(resident => resident.id))
  serve(edit habitat, biter, :slime)
  for resident in residents { resident.react_to_bite(edit habitat, biter) }
}

test "residents with a choice leave a cleaner that bites" {
  var (habitat, residents) = pair(choosy_home)
  expect residents[0].freedom(habitat) == :choosy
  bite(edit habitat, residents, :ziggy)
  expect habitat.customers(:pearl) == 2
}

test "residents with no choice stay, but put off their next visit" {
  var (habitat, residents) = pair(captive_home)
  expect residents[0].freedom(habitat) == :captive
  residents[0].think(edit habitat)
  expect habitat.fish[0].errand == :nip

  bite(edit habitat, residents, :nip)
  expect habitat.customers(:nip) == 2
  habitat.fish[0].errand = none
  residents[0].think(edit habitat)
  expect habitat.fish[0].errand is none
}

test "a resident doesn't follow a station out of its reach" {
  var (habitat, residents) = pair(captive_home)
  residents[0].think(edit habitat)
  habitat.stations.move(:nip, vec2(0.22, 0.89), habitat.lagoon)
  residents[0].think(edit habitat)
  expect habitat.fish[0].errand is none
}

test "a resident goes to the cleaner that it has watched treating another fish well" {
  var (habitat, residents) = pair(choosy_home)
  honest = each(Cleaner.pearl, Cleaner.ziggy)
  gather(edit habitat, honest, [0, 1])
  serve(edit habitat, honest, :parasite)
  disperse(edit habitat)

  residents[1].think(edit habitat)
  expect habitat.fish[1].errand == honest
}

test "a resident goes by its own opinion, and not by a neighbor's" {
  var (habitat, residents) = pair(choosy_home)
  favorites: List<Cleaner> = [:pearl, :ziggy]
  for id, keeper in favorites {
    gather(edit habitat, keeper, [id])
    serve(edit habitat, keeper, :parasite)
  }

  disperse(edit habitat)
  id = each(0, 1)
  residents[id].think(edit habitat)
  expect habitat.fish[id].errand == favorites[id]
}

test "between cleaners that it trusts alike, a resident picks the shorter queue" {
  var (habitat, residents) = pair(choosy_home)
  (busy, free) = each((Cleaner.pearl, Cleaner.ziggy), (Cleaner.ziggy, Cleaner.pearl))
  habitat.fish[0].errand = busy
  residents[1].think(edit habitat)
  expect habitat.fish[1].errand == free
}

test "when a trusted cleaner bites, its victim leaves, but a witness waits till the rival seems better" {
  var (habitat, residents) = pair(choosy_home)
  gather(edit habitat, :ziggy, [0, 1])
  serve(edit habitat, :ziggy, :parasite, times: 50)

  // The witness's opinion goes from 100 to 82, 64 and 46, and Pearl stands at 50.
  for choice in [Cleaner.ziggy, :ziggy, :pearl] {
    bite(edit habitat, residents, :ziggy)
    expect habitat.fish[0].errand == :pearl and habitat.fish[1].errand == choice
  }
}

test "a resident that's still on its way doesn't turn back at a bite that it can't see" {
  var (habitat, residents) = pair(choosy_home)
  bite(edit habitat, residents, :ziggy)
  habitat.ledger.leave(1)
  habitat.fish[1].errand = :ziggy
  serve(edit habitat, :ziggy, :slime)
  residents[1].react_to_bite(edit habitat, :ziggy)
  expect habitat.fish[1].errand == :ziggy
}
