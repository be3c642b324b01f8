import test_tabs { TestColor }
import ../life/staging { gather, serve }
import ../looking { Dive }
import ../rules/cleaner { Cleaner }
import ../rules/client { Mouthful }
import ./mark { Symbol }
import ./pixels { in_plain_view, is_red, latest_echo }

// Nip is serving fish 0, with 1 and 2 queuing, and Ziggy is serving 3, with 4 queuing. Fish 5 is
// on its way to Nip, and fish 6 has no errand. Each is in a place of its own.
fn two_queues() -> Habitat {
  var habitat = Habitat(List.filled_by(7, id => Fish(:anthias, place_of(id))), 1)
  gather(edit habitat, :nip, [0, 1, 2])
  gather(edit habitat, :ziggy, [3, 4])
  habitat.fish[5].errand = :nip
  habitat
}

fn place_of(id: Int) -> Vec2 { vec2(20 + F32(id) * 15, 60) }

fn drawn(habitat: Habitat, symbol: Symbol) -> List<Mark> {
  behind_fish(habitat).filter(one => one.symbol == symbol)
}

test "each spectator has a line of sight to its own cleaner's stage, and no other fish has" {
  rays = drawn(two_queues(), :ray)
  (nip, ziggy) = (vec2(42.24, 54.9), vec2(139.04, 62.6))
  expect rays.map(ray => ray.at) == [1, 2, 4].map(id => place_of(id))
  for index, stage in [nip, nip, ziggy] {
    expect (rays[index].at + rays[index].span - stage).length() < 0.01
    expect rays[index].color == white and rays[index].amount > 0.2
  }
}

test "only an alarmed spectator's line flares red" {
  var habitat = two_queues()
  habitat.fish[2].alarm = 1
  [calm, alarmed, elsewhere] = drawn(habitat, :ray) else panic("three are queuing")
  expect calm.color == white and elsewhere.color == white
  expect alarmed.color.r > 0.9 and alarmed.color.g < 0.1 and alarmed.color.b < 0.1
  expect alarmed.radius > 2 * calm.radius and alarmed.amount > 2 * calm.amount
}

test "each fish at a station glows with its own opinion of that cleaner, and no other fish glows" {
  var habitat = two_queues()
  serve(edit habitat, :nip, :slime)
  serve(edit habitat, :ziggy, :parasite, times: 10)
  glows = drawn(habitat, :glow)
  expect glows.map(glow => glow.at) == [0, 1, 2, 3, 4].map(id => place_of(id))
  expect glows.map(glow => glow.color)
    == [10, 32, 32, 80, 60].map(opinion => tints.of_opinion(opinion))
}

test "a watcher has the face, the glow and the line of sight that it would have in the queue" {
  var watching = two_queues(), queuing = two_queues()
  watching.ledger.watch(6, :nip)
  queuing.ledger.join(6, :nip)
  mouthful = each(Mouthful.parasite, Mouthful.slime)
  serve(edit watching, :nip, mouthful)
  serve(edit queuing, :nip, mouthful)
  expect drawn(watching, :ray).size == 4 and faces(watching).size == 6
  expect behind_fish(watching) == behind_fish(queuing) and faces(watching) == faces(queuing)
}

// ## Service, on the page

fn has_just_taken(world: World, keeper: Cleaner, mouthful: Mouthful) -> Bool {
  latest_echo(world, keeper) is some(echo)
    and echo.service.mouthful == mouthful
    and 0.04 < echo.age < 0.09
}

// Luck: Nip soon bites before a queue of three or more, and nothing hides their faces.
test "a bite flushes its victim, sends out a red ring, and sours the faces in the queue"
    with test_tabs {
  set_time_limit(15m)
  var dive = Dive()
  dive.draw_when(world => {
    audience = world.habitat.ledger.queue(:nip)
    has_just_taken(world, :nip, :slime)
      and audience.size >= 3
      and audience.any(id => world.habitat.opinion(id, :nip) < 38)
      and world.habitat.ledger.served_by(:nip) is some(id)
      and world.habitat.fish[id].jolt > 0.8
  })

  habitat = dive.twin.habitat
  victim = habitat.fish[habitat.ledger.served_by(:nip) else panic("one was waited for")].body

  // Drops of slime hide some of it.
  expect dive.colors(victim.at - victim.forward() * 2, victim.at + victim.forward() * 2)
      .count(is_red)
    > 3

  bite = latest_echo(dive.twin, :nip) else panic("one was waited for")
  expect dive.colors(bite.service.at - vec2(0, 4), bite.service.at - vec2(0, 8))
    .any(color => is_red(color) and color.r > 235)

  for id in habitat.ledger.queue(:nip) {
    face = dive.color(face_place(habitat.fish[id]) - vec2(0, 0.9))
    expect face.b < 135 and (face.r > 240 and face.g < 210) == (habitat.opinion(id, :nip) <= 40)
  }
}

// Luck: Pearl soon serves a client that trusts it, and nothing hides that one's face.
test "an honest cleaner's meals twinkle, and its client's face is green" with test_tabs {
  set_time_limit(15m)
  var dive = Dive()
  dive.draw_when(world => {
    has_just_taken(world, :pearl, :parasite)
      and world.habitat.ledger.served_by(:pearl) is some(id)
      and world.habitat.opinion(id, :pearl) > 70
  })

  habitat = dive.twin.habitat
  client = habitat.fish[habitat.ledger.served_by(:pearl) else panic("one was waited for")]
  face = dive.color(face_place(client) - vec2(0, 0.7))
  expect face.g > face.r + 20 and face.g > face.b + 60

  meal = latest_echo(dive.twin, :pearl) else panic("one was waited for")
  twinkle = dive.color(meal.service.at - vec2(0, meal.age * 5))
  expect twinkle.r == 255 and twinkle.g == 255
}

// ## The audience, on the page

fn median(levels: [Int]) -> Int { levels.sorted()[levels.size / 2] }

// How far the middle of a spectator's line to the stage stands out from both sides of it. That may
// cross coral or a fish, so it takes the median.
fn line_contrast(dive: Dive, id: Size, keeper: Cleaner, level: fn(TestColor) -> Int) -> Int {
  eye = dive.twin.habitat.fish[id].body.at
  stage = queue.stage(dive.twin.habitat.foot(keeper) else panic("it has a station"))
  (from, to) = (eye.mix(stage, 0.3), eye.mix(stage, 0.7))
  aside = (stage - eye).normalize_or_zero().perpendicular() * 0.7
  line = dive.colors(from, to)
  (left, right) = (dive.colors(from - aside, to - aside), dive.colors(from + aside, to + aside))
  median(List.filled_by(line.size, k => level(line[k]) - (level(left[k]) + level(right[k])) / 2))
}

// The water just under a fish's belly.
fn halo(dive: Dive, id: Size, level: fn(TestColor) -> Int) -> Int {
  below = dive.twin.habitat.fish[id].body.at + vec2(0, 2.9)
  median(dive.colors(below - vec2(1.5, 0), below + vec2(1.5, 0)).map(color => level(color)))
}

// Luck: at the opening, Pearl's queue trusts it, and the butterflyfish are all at home.
test "a contented queue glows green and has pale lines of sight, and a fish at home has neither"
    with test_tabs {
  set_time_limit(15m)
  var dive = Dive()
  dive.draw()
  habitat = dive.twin.habitat
  audience = habitat.ledger.queue(:pearl)
  expect audience.size >= 3 and audience.all(id => habitat.opinion(id, :pearl) > 80)
  for id in audience {
    expect line_contrast(dive, id, :pearl, color => color.r) > 25
    expect line_contrast(dive, id, :pearl, color => color.b) > 5
    expect halo(dive, id, color => color.g - max(color.r, color.b)) > 15
  }

  idle = dive.twin.residents.filter(one => one.home.species == :butterflyfish)
  for one in idle {
    expect habitat.fish[one.id].errand is none
    expect line_contrast(dive, one.id, :pearl, color => color.r) < 15
    expect halo(dive, one.id, color => color.g - max(color.r, color.b)) < 5
  }
}

// Luck: Nip soon bites before a queue that has a deep grudge in it.
test "a queue that sees a bite has red lines of sight, and a fish with a grudge glows red"
    with test_tabs {
  set_time_limit(15m)
  var dive = Dive()
  dive.draw_when(world => {
    audience = world.habitat.ledger.queue(:nip)
    audience.any(id => world.habitat.opinion(id, :nip) < 20)
      and audience.all(id => 0.5 < world.habitat.fish[id].alarm < 0.6)
  })

  habitat = dive.twin.habitat
  for id in habitat.ledger.queue(:nip) {
    expect line_contrast(dive, id, :nip, color => color.r - color.g) > 75
    if habitat.opinion(id, :nip) < 20 {
      expect halo(dive, id, color => color.r - max(color.g, color.b)) > 10
    }
  }
}

// Luck: a blue tang is in plain view at the opening, and the bite leaves them all at 67.
test "a shoal that's held at a station has faces, and lines of sight that flare at a bite"
    with test_tabs {
  set_time_limit(15m)

  // It's taken while the reef is paused, so that the twin's shoal is taken at the very same step.
  var dive = Dive(is_still: true)
  tang = in_plain_view(dive.twin, :blue_tang) else panic("the reef opens with blue tangs")
  dive.press(dive.twin.habitat.fish[tang].body.at)
  dive.point(vec2(46, 83))
  dive.tab.press("p")
  shoal = copy dive.twin.shoals[0].members
  dive.wait_until(world => (world.shoals[0].center - vec2(46, 83)).length() < 7)
  dive.draw_when(world => {
    shoal.all(id => 0.5 < world.habitat.fish[id].alarm < 0.6)
      and shoal.all(id => world.habitat.ledger.clients[id].place == :watching(:nip))
  })

  // They swim close together, so some hide each other's lines.
  habitat = dive.twin.habitat
  expect shoal.count(id => line_contrast(dive, id, :nip, color => color.r - color.g) > 40) >= 3
  for id in shoal {
    face = dive.color(face_place(habitat.fish[id]) - vec2(0, 0.9))
    expect habitat.opinion(id, :nip) == 67 and face.r > 200 and face.g > 215 and face.b < 180
  }
}
