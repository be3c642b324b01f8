import ./lagoon { steps_a_second }
import ./staging { just_served }
import ./world { with_belly }

// The bites that came, beside the mean and the variance of those that the labels foretold.
data Tally { bites: F64 = 0.0, foretold: F64 = 0.0, variance: F64 = 0.0 }

table band(spectators: Size) -> Size {
  0      => 0
  1..=3  => 1
  4..=12 => 2
  else   => 3
}

test "on a running reef, bites come as often as the labels say, in private and in a crowd" {
  set_time_limit(2m)
  var tallies = [Tally {}; 4]
  for seed in 0..12 {
    var world = World(seed)
    for step in 0..400 * steps_a_second {
      // On half of the reefs, the viewer keeps calling shoals to Nip.
      if seed % 2 == 0 and step % steps_a_second == 0 { world.call_shoal(:nip) }

      // Only the labels that are up just before a mouthful matter.
      labels = if world.wrasses.any(worker => worker.effort == 35) { all(world) } else { [] }
      world.step()
      for service in just_served(world) {
        label = labels.first_where(report => report.keeper == service.keeper)
          else panic("a mouthful came out of turn")
        chance = F64(label.risk()) / 100.0
        edit tally = tallies[band(label.spectators)]
        if service.mouthful == :slime { tally.bites += 1.0 }
        tally.foretold += chance
        tally.variance += chance * (1.0 - chance)
      }
    }
  }

  for tally in tallies {
    expect tally.foretold > 30.0
    expect (tally.bites - tally.foretold).abs() < 3.5 * tally.variance.sqrt()
  }
}

// Luck: Nip's risk is 18% at the opening.
test "a starving cleaner and a full one show the same bite risk" {
  world = with_belly(World.opening(), :nip, each(1, 100))
  expect all(world)[0].risk() == 18
}
