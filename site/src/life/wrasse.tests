import ./fish { Fish }

// Fish 0 is on a cleaner's stage, the last fish is away, and those in between are queuing.
fn station_with(keeper: Cleaner, spectators: Size) -> Habitat {
  var habitat = Habitat(List.filled(spectators + 2, Fish(:anthias, Vec2.zero())), 1)
  for id in 0..=spectators { habitat.ledger.join(id, keeper) }
  habitat.ledger.call_next(keeper)
  habitat
}

fn take_mouthful(edit worker: Wrasse, edit habitat: Habitat, freedom: Freedom) -> Mouthful {
  habitat.ledger.infest(0)
  worker.effort = steps_a_mouthful - 1
  service = worker.work(edit habitat, 0, freedom) else panic("the client has a parasite")
  service.mouthful
}

// The chances were worked out by hand. The reef has 48 fish, so 47 is the largest audience.
table Trial | keeper: Cleaner | wariness: Percent | freedom: Freedom | spectators: Size
    | chance: F64 {
  alone    | :fang  | 0   | :captive   | 0  | 0.70
  shaken   | :fang  | 100 | :captive   | 0  | 0.35
  choosy   | :ziggy | 0   | :choosy    | 1  | 0.13
  traveler | :nip   | 0   | :traveling | 3  | 0.06
  queue    | :nip   | 20  | :captive   | 7  | 0.08
  crowd    | :nip   | 0   | :captive   | 18 | 0.04
  everyone | :fang  | 0   | :captive   | 47 | 0.02
  hopeless | :pearl | 0   | :traveling | 13 | 0.0
}

test "a cleaner bites as often as its chance says, before any size of audience" {
  trial = each(Trial.all)
  var habitat = station_with(trial.keeper, trial.spectators), bites = 0.0
  var worker = Wrasse {
    keeper: trial.keeper,
    body: Swimmer { at: Vec2.zero() },
    wariness: trial.wariness,
  }

  for _ in 0..10_000 {
    if take_mouthful(edit worker, edit habitat, trial.freedom) == :slime { bites += 1.0 }
  }

  // This allows four standard deviations.
  expected = 10_000.0 * trial.chance
  expect (bites - expected).abs() <= 4.0 * (expected * (1.0 - trial.chance)).sqrt()
}

// It takes a mouthful of this kind, and lets any other throw of the die go by.
fn eat(edit worker: Wrasse, edit habitat: Habitat, wanted: Mouthful) {
  loop {
    var twin = worker, water = habitat
    if take_mouthful(edit twin, edit water, :captive) == wanted {
      (worker, habitat) = (twin, water)
      return
    }

    _ = habitat.luck.below(100)
  }
}

test "a bite alarms a watcher along with the queue, and both are noted as its audience" {
  var habitat = station_with(:fang, 1), worker = fang_with(50)
  habitat.ledger.watch(2, :fang)
  eat(edit worker, edit habitat, :parasite)
  expect habitat.fish.all(one => one.alarm == 0)
  eat(edit worker, edit habitat, :slime)
  expect habitat.fish.map(one => one.alarm) == [0, 1, 1]

  worker.effort = steps_a_mouthful - 1
  expect worker.work(edit habitat, 0, :captive)?.spectators == 2
}

fn fang_with(belly: Belly) -> Wrasse {
  Wrasse { keeper: :fang, body: Swimmer { at: Vec2.zero() }, belly }
}

test "five parasites and two bites in six seconds take a belly from 50 to 56, and are five meals" {
  var habitat = station_with(:fang, 0), worker = fang_with(50)
  for step in 1..=6 * steps_a_second {
    worker.pass_time(step, true)
    if step % 50 == 0 {
      eat(edit worker, edit habitat, if step <= 250 { :parasite } else { :slime })
    }
  }

  expect (worker.belly, habitat.ledger.meals_of(:fang)) == (56, 5)
}

test "food beyond 100 is lost, but a parasite is still a meal" {
  var habitat = station_with(:fang, 0), worker = fang_with(99)
  eat(edit worker, edit habitat, :slime)
  expect (worker.belly, habitat.ledger.meals_of(:fang)) == (100, 0)
  eat(edit worker, edit habitat, :parasite)
  expect (worker.belly, habitat.ledger.meals_of(:fang)) == (100, 1)
}

test "a starving cleaner and a full one take the same mouthful on the same throw" {
  var lean = station_with(:fang, 1), rich = station_with(:fang, 1), taken = Set<Mouthful>()
  for _ in 0..500 {
    var starving = fang_with(1), sated = fang_with(100)
    mouthful = take_mouthful(edit starving, edit lean, :captive)
    expect take_mouthful(edit sated, edit rich, :captive) == mouthful
    taken.add(mouthful)
  }

  expect taken.size == 2
}
