import shading { vec2 }

fn crowd_at_nip(count: Size) -> Habitat {
  var habitat =
    Habitat(List.filled(count, Fish { ..Fish(:anthias, vec2(120, 40)), errand: :nip }), 1)
  habitat.step()
  expect habitat.ledger.spectators(:nip) == 0
  for _ in 0..600 { habitat.step() }
  habitat
}

test "fish join a queue when they get there, however long it is" {
  count = each(1, 12, 60)
  expect crowd_at_nip(count).ledger.spectators(:nip) == count
}

test "those who wait have a place each, and face the stage" {
  habitat = crowd_at_nip(11)
  stage = queue.stage(habitat.foot(:nip) else panic("Nip has a station"))
  for id, one in habitat.fish {
    expect habitat.fish[..id].all(other => (other.body.at - one.body.at).length() > 5)
    expect (stage.x - one.body.at.x) * one.body.facing > -1
  }
}

test "a station that's carried off or closed loses its audience at once" {
  var habitat = crowd_at_nip(3)
  if each(true, false) {
    habitat.stations.move(:nip, vec2(0.9, 0.45), habitat.lagoon)
  } else {
    habitat.stations.close(:nip)
  }

  habitat.step()
  expect habitat.ledger.spectators(:nip) == 0
}
