const bold = Temptation { greed: 60, wariness: 0, freedom: :captive }
const honest_roll = 99
const cheating_roll = 0

// Every fish has two parasites. Nip is serving fish 2, with 1 and then 0 waiting. Fish 3 waits for
// Pearl, and fish 4 is away.
fn busy_reef() -> Ledger {
  var ledger = Ledger(5)
  for id in 0..10 { ledger.infest(id / 2) }
  for id in reverse 0..3 { ledger.join(id, :nip) }
  ledger.join(3, :pearl)
  ledger.call_next(:nip)
  ledger
}

fn opinions(ledger: Ledger, of: Cleaner) -> List<Int> {
  ledger.clients.map(fish => Int(fish.opinion(of)))
}

test "clients are served one at a time, in the order that they came" {
  var ledger = busy_reef()
  ledger.call_next(:nip)
  ledger.join(1, :nip)
  expect ledger.served_by(:nip) == 2 and ledger.queue(:nip) == [1, 0]

  ledger.leave(2)
  ledger.call_next(:nip)
  expect ledger.served_by(:nip) == 1 and ledger.queue(:nip) == [0]
}

test "a parasite that's removed is one meal, and pleases those at the station" {
  var ledger = busy_reef()
  expect ledger.nibble(:nip, bold, honest_roll) == :parasite
  expect ledger.clients.map(fish => fish.parasites) == [2, 2, 1, 2, 2]
  expect ledger.meals_of(:nip) == 1 and ledger.meals_of(:pearl) == 0
  expect opinions(ledger, :nip) == [51, 51, 53, 50, 50]
}

test "a bite is no meal, and only offends those at the station" {
  var ledger = busy_reef()
  expect ledger.nibble(:nip, bold, cheating_roll) == :slime
  expect ledger.clients[2].parasites == 2 and ledger.meals_of(:nip) == 0
  expect opinions(ledger, :nip) == [32, 32, 10, 50, 50]
  expect opinions(ledger, :pearl) == [50, 50, 50, 50, 50]
}

test "one more spectator can stop a bite" {
  var two_watching = busy_reef(), three_watching = busy_reef()
  three_watching.join(4, :nip)
  expect two_watching.nibble(:nip, bold, 24) == :slime
  expect three_watching.nibble(:nip, bold, 24) == :parasite
}

test "there's nothing to take from a clean fish, or from one that's still waiting" {
  var ledger = busy_reef()
  for _ in 0..2 { _ = ledger.nibble(:nip, bold, honest_roll) }
  expect ledger.nibble(:nip, bold, cheating_roll) is none
  expect ledger.nibble(:pearl, bold, cheating_roll) is none
}

test "a fish has room for eight parasites" {
  var ledger = Ledger(1)
  for _ in 0..20 { ledger.infest(0) }
  expect ledger.clients[0].parasites == 8 and ledger.hatched == 8
}

test "a watcher stops a bite as a fish in the queue would, but only at the station that it watches" {
  var ledger = busy_reef()
  watched = each(Cleaner.nip, Cleaner.pearl)
  ledger.watch(4, watched)
  expect (ledger.nibble(:nip, bold, 24) == :parasite) == (watched == :nip)
}

test "a watcher's opinion goes from 50 to 51 at a parasite, and then to 33 at a bite" {
  var ledger = busy_reef()
  ledger.watch(4, :nip)
  expect ledger.nibble(:nip, bold, honest_roll) == :parasite
  expect ledger.clients[4].opinion(:nip) == 51
  expect ledger.nibble(:nip, bold, cheating_roll) == :slime

  watcher = ledger.clients[4]
  expect (watcher.opinion(:nip), watcher.opinion(:pearl), watcher.parasites) == (33, 50, 2)
  expect (watcher.memory(:nip).bites_felt, watcher.memory(:nip).bites_seen) == (0, 1)
}

test "a watcher is never called, and leaves a station deserted" {
  var ledger = busy_reef()
  ledger.watch(4, :moss)
  ledger.call_next(:moss)
  expect ledger.served_by(:moss) is none and ledger.is_deserted(:moss)
}

test "a watcher that joins the queue goes to the back, and still counts once" {
  var ledger = busy_reef()
  ledger.leave(0)
  ledger.watch(4, :nip)
  ledger.join(0, :nip)
  expect ledger.spectators(:nip) == 3 and ledger.queue(:nip) == [1, 0]
  ledger.join(4, :nip)
  expect ledger.spectators(:nip) == 3 and ledger.queue(:nip) == [1, 0, 4]
}
