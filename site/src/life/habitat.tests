import shading { direction, vec2 }
import ./species { Species }

fn crowd_at_nip(count: Size) -> Habitat {
  var habitat =
    Habitat(List.filled(count, Fish { ..Fish(:anthias, vec2(120, 40)), errand: :nip }), 1)
  habitat.step()
  expect habitat.ledger.spectators(:nip) == 0
  for _ in 0..600 { habitat.step() }
  habitat
}

test "fish join a queue when they get there, however long it is" {
  count = each(1, 12, 60)
  expect crowd_at_nip(count).ledger.spectators(:nip) == count
}

test "a latecomer joins the back of a queue and stays, whatever its length and whichever side it's from" {
  set_time_limit(2m)
  ahead = each(0..48)
  species = each(Species.turtle, Species.fusilier)
  foot = Lagoon().place(vec2(0.24, 0.64))
  var waiting =
    Habitat(List.filled_by(ahead + 1, rank => Fish(species, queue.place(foot, rank))), 1)
  for id in 0..ahead {
    waiting.fish[id].errand = :nip
    waiting.ledger.join(id, :nip)
  }

  for side in 0..8 {
    var habitat = copy waiting
    habitat.fish[ahead] = Fish {
      ..Fish(species, foot + direction(F32(side) * 0.785) * 45),
      errand: :nip,
    }

    for _ in 0..9 * steps_a_second {
      was_in_line = habitat.is_at(ahead, :nip)
      habitat.step()
      expect habitat.is_at(ahead, :nip) or not was_in_line
    }

    expect habitat.ledger.queue(:nip) == List.filled_by(ahead + 1, id => Size(id))
  }
}

test "those who wait have a place each, and face the stage" {
  habitat = crowd_at_nip(11)
  stage = queue.stage(habitat.foot(:nip) else panic("Nip has a station"))
  for id, one in habitat.fish {
    expect habitat.fish[..id].all(other => (other.body.at - one.body.at).length() > 5)
    expect (stage.x - one.body.at.x) * one.body.facing > -1
  }
}

test "a station that's carried off or closed loses its audience at once" {
  var habitat = crowd_at_nip(3)
  if each(true, false) {
    habitat.stations.move(:nip, vec2(0.9, 0.45), habitat.lagoon)
  } else {
    habitat.stations.close(:nip)
  }

  habitat.step()
  expect habitat.ledger.spectators(:nip) == 0
}
