import shading { vec2 }
import test_tabs { TestColor, css, open_tab, wait }
import ./draw/signs
import ./life/home
import ./life/lagoon { Lagoon }
import ./life/queue
import ./life/reports
import ./life/species { Species }
import ./life/world { Echo, World }
import ./looking { Dive, open_phone }
import ./rules/cleaner { Cleaner }
import ./rules/client { Mouthful }

with test_tabs

// Where the first stations stand.
const nip = vec2(42.2, 70.4)
const ziggy = vec2(139, 78.1)

// From a station's foot to the top of its coral.
const to_top_plate = vec2(0, -9.2)

test "a browser with no GPU is told what's missing" {
  tab = open_tab("/")
  expect tab.is_visible("This page needs a browser that has WebGPU.")
}

test "the first picture has water, sand, trails, homes, and stations in their cleaners' colors" {
  set_time_limit(15m)
  var dive = Dive()
  dive.draw()
  (water, sand) = (dive.color(vec2(60, 18)), dive.color(vec2(88, 94)))
  expect water.b > water.g + 20 and water.g > water.r + 40
  expect (sand.b - sand.g).abs() < 20 and sand.g > sand.r + 40

  (pink, gold) = (dive.color(nip + to_top_plate), dive.color(ziggy + to_top_plate))
  expect pink.r > pink.b + 30 and pink.b > pink.g
  expect gold.r > gold.g and gold.g > gold.b + 40

  // The clownfish can only reach Nip, and the yellow tangs have a choice.
  (captive, choosy) = (Lagoon().place(home.all[1].spot), Lagoon().place(home.all[4].spot))
  expect dive.colors(captive.mix(nip, 0.55), captive.mix(nip, 0.65))
    .any(bead => bead.r > 190 and bead.b < 130)
  expect dive.colors(choosy.mix(ziggy, 0.15), choosy.mix(ziggy, 0.25))
    .any(bead => bead.r > 170 and bead.b > 210)

  // A home's rock is much less green than the sand that it hides.
  for patch in home.all {
    rock = dive.color(Lagoon().place(patch.spot) - vec2(0, 1))
    expect rock.g < rock.r + 50
  }
}

// ## Creatures

// A calm fish of this kind that's in the window and side on, with nothing in front of it.
fn in_plain_view(world: World, species: Species) -> Size? {
  school = world.habitat.fish
  school.find_where(one => {
    is_posing =
      one.body.facing.abs() > 0.95 and one.jolt + one.alarm == 0 and 12 < one.body.at.x < 164
    one.species == species
      and is_posing
      and school.count(other => (other.body.at - one.body.at).length() < 5 + species.length / 4)
        == 1
      and world.wrasses.all(worker => (worker.body.at - one.body.at).length() > 12)
  })
}

// The color of such a fish, at a point that's measured forward and down in its own lengths.
fn skin(dive: Dive, species: Species, forward: F32, down: F32) -> TestColor {
  id = in_plain_view(dive.twin, species) else panic("none of that kind is in plain view")
  body = dive.twin.habitat.fish[id].body
  dive.color(body.at + (body.forward() * forward + body.down() * down) * species.length)
}

fn is_red(color: TestColor) -> Bool { color.r > 190 and color.g < 150 and color.b < 150 }

fn is_blue(color: TestColor) -> Bool { color.b > 200 and color.g < 150 and color.r < 110 }

test "fish are drawn where they swim, with a speck for each parasite" {
  set_time_limit(15m)
  var dive = Dive()
  dive.draw_when(world => {
    in_plain_view(world, :yellow_tang) is some(id)
      and 1 < world.habitat.parasites(id) < 8
      and in_plain_view(world, :anthias) is not none
      and in_plain_view(world, :blue_tang) is not none
  })

  (yellow, pink) = (skin(dive, :yellow_tang, -0.21, 0), skin(dive, :anthias, -0.21, 0))
  expect yellow.r > 180 and yellow.g > 160 and yellow.b < 130
  expect pink.r > 180 and pink.g < 160 and pink.b > 100
  expect is_blue(skin(dive, :blue_tang, 0.1, 0.16))

  id = in_plain_view(dive.twin, :yellow_tang) else panic("one was waited for")
  (tang, parasites) = (dive.twin.habitat.fish[id], dive.twin.habitat.parasites(id))
  for nth in 0..8 {
    expect (dive.color(tang.parasite_place(nth)).r < 170) == (nth < parasites)
  }
}

test "the manta and the turtle pass through" {
  set_time_limit(15m)
  var dive = Dive()
  dive.draw_when(world => in_plain_view(world, :manta) is not none)
  manta = skin(dive, :manta, -0.16, 0)
  expect manta.b > manta.g + 25 and manta.g < 135 and manta.r > 50

  dive.draw_when(world => in_plain_view(world, :turtle) is not none)
  turtle = skin(dive, :turtle, -0.21, 0)
  expect turtle.g > turtle.b + 20
}

test "a cleaner dances over its station, with a black stripe on a pale body" {
  set_time_limit(15m)
  var dive = Dive()

  // While it has a client, faces and sparkles may be in front of it.
  dive.draw_when(world => {
    world.habitat.ledger.served_by(:nip) is none
      and latest_echo(world, :nip) is none
      and world.wrasse(:nip).body.facing.abs() > 0.99
  })

  body = dive.twin.wrasse(:nip).body
  expect (body.at - nip).length() < 19
  across = dive.colors(body.at - body.down() * 0.6, body.at + body.down() * 0.6)
  expect across.any(color => color.b < 110 and color.r < 110)
  expect across.any(color => color.b > 210 and color.r > 170)
}

// ## Service

fn latest_echo(world: World, keeper: Cleaner) -> Echo? {
  world.echoes.last_where(echo => echo.service.keeper == keeper)
}

fn has_just_taken(world: World, keeper: Cleaner, mouthful: Mouthful) -> Bool {
  latest_echo(world, keeper) is some(echo)
    and echo.service.mouthful == mouthful
    and 0.04 < echo.age < 0.09
}

test "a bite flushes its victim, sends out a red ring, and sours the faces in the queue" {
  set_time_limit(15m)
  var dive = Dive()
  dive.draw_when(world => {
    audience = world.habitat.ledger.queue(:nip)
    has_just_taken(world, :nip, :slime)
      and audience.size >= 3
      and audience.any(id => world.habitat.opinion(id, :nip) < 38)
      and world.habitat.ledger.served_by(:nip) is some(id)
      and world.habitat.fish[id].jolt > 0.8
  })

  habitat = dive.twin.habitat
  victim = habitat.fish[habitat.ledger.served_by(:nip) else panic("one was waited for")].body

  // Drops of slime hide some of it.
  expect dive.colors(victim.at - victim.forward() * 2, victim.at + victim.forward() * 2)
      .count(is_red)
    > 3

  bite = latest_echo(dive.twin, :nip) else panic("one was waited for")
  expect dive.colors(bite.service.at - vec2(0, 4), bite.service.at - vec2(0, 8))
    .any(color => is_red(color) and color.r > 235)

  for id in habitat.ledger.queue(:nip) {
    face = dive.color(signs.face_place(habitat.fish[id]) - vec2(0, 0.9))
    expect face.b < 135 and (face.r > 240 and face.g < 210) == (habitat.opinion(id, :nip) <= 40)
  }
}

test "an honest cleaner's meals twinkle, and its client's face is green" {
  set_time_limit(15m)
  var dive = Dive()
  dive.draw_when(world => {
    has_just_taken(world, :pearl, :parasite)
      and world.habitat.ledger.served_by(:pearl) is some(id)
      and world.habitat.opinion(id, :pearl) > 70
  })

  habitat = dive.twin.habitat
  client = habitat.fish[habitat.ledger.served_by(:pearl) else panic("one was waited for")]
  face = dive.color(signs.face_place(client) - vec2(0, 0.7))
  expect face.g > face.r + 20 and face.g > face.b + 60

  meal = latest_echo(dive.twin, :pearl) else panic("one was waited for")
  twinkle = dive.color(meal.service.at - vec2(0, meal.age * 5))
  expect twinkle.r == 255 and twinkle.g == 255
}

// ## The audience

fn median(levels: [Int]) -> Int { levels.sorted()[levels.size / 2] }

// How far the middle of a spectator's line to the stage stands out from both sides of it. That may
// cross coral or a fish, so it takes the median.
fn line_contrast(dive: Dive, id: Size, keeper: Cleaner, level: fn(TestColor) -> Int) -> Int {
  eye = dive.twin.habitat.fish[id].body.at
  stage = queue.stage(dive.twin.habitat.foot(keeper) else panic("it has a station"))
  (from, to) = (eye.mix(stage, 0.3), eye.mix(stage, 0.7))
  aside = (stage - eye).normalize_or_zero().perpendicular() * 0.7
  line = dive.colors(from, to)
  (left, right) = (dive.colors(from - aside, to - aside), dive.colors(from + aside, to + aside))
  median(List.filled_by(line.size, k => level(line[k]) - (level(left[k]) + level(right[k])) / 2))
}

// The water just under a fish's belly.
fn halo(dive: Dive, id: Size, level: fn(TestColor) -> Int) -> Int {
  below = dive.twin.habitat.fish[id].body.at + vec2(0, 2.9)
  median(dive.colors(below - vec2(1.5, 0), below + vec2(1.5, 0)).map(color => level(color)))
}

test "a contented queue glows green and has pale lines of sight, and a fish at home has neither" {
  set_time_limit(15m)
  var dive = Dive()
  dive.draw()
  habitat = dive.twin.habitat
  audience = habitat.ledger.queue(:pearl)
  expect audience.size >= 3 and audience.all(id => habitat.opinion(id, :pearl) > 80)
  for id in audience {
    expect line_contrast(dive, id, :pearl, color => color.r) > 25
    expect line_contrast(dive, id, :pearl, color => color.b) > 5
    expect halo(dive, id, color => color.g - max(color.r, color.b)) > 15
  }

  idle = dive.twin.residents.filter(one => one.home.species == :butterflyfish)
  for one in idle {
    expect habitat.fish[one.id].errand is none
    expect line_contrast(dive, one.id, :pearl, color => color.r) < 15
    expect halo(dive, one.id, color => color.g - max(color.r, color.b)) < 5
  }
}

test "a queue that sees a bite has red lines of sight, and a fish with a grudge glows red" {
  set_time_limit(15m)
  var dive = Dive()
  dive.draw_when(world => {
    audience = world.habitat.ledger.queue(:nip)
    audience.any(id => world.habitat.opinion(id, :nip) < 20)
      and audience.all(id => 0.5 < world.habitat.fish[id].alarm < 0.6)
  })

  habitat = dive.twin.habitat
  for id in habitat.ledger.queue(:nip) {
    expect line_contrast(dive, id, :nip, color => color.r - color.g) > 75
    if habitat.opinion(id, :nip) < 20 {
      expect halo(dive, id, color => color.r - max(color.g, color.b)) > 10
    }
  }
}

// ## The viewer's hand

test "a shoal follows golden plankton to a station, and queues there" {
  set_time_limit(15m)
  var dive = Dive()
  tang = in_plain_view(dive.twin, :blue_tang) else panic("the reef opens with blue tangs")
  dive.press(dive.twin.habitat.fish[tang].body.at)
  dive.point(vec2(25, 55))
  expect dive.tab.is_visible(
    "Keep holding to let the blue tangs watch Nip. Let go, and the blue tangs will queue there."
  )
  dive.draw()
  plankton = dive.color(vec2(25, 55))
  expect plankton.r > 200 and plankton.g > 200

  dive.release()
  dive.draw_when(
    world => in_plain_view(world, :blue_tang) is some(id) and world.habitat.is_at(id, :nip)
  )
  expect is_blue(skin(dive, :blue_tang, 0.1, 0.16))
}

test "a shoal that's held at a station has faces, and lines of sight that flare at a bite" {
  set_time_limit(15m)

  // It's taken while the reef is paused, so that the twin's shoal is taken at the very same step.
  var dive = Dive(is_still: true)
  tang = in_plain_view(dive.twin, :blue_tang) else panic("the reef opens with blue tangs")
  dive.press(dive.twin.habitat.fish[tang].body.at)
  dive.point(vec2(46, 83))
  dive.tab.press("p")
  shoal = copy dive.twin.shoals[0].members
  dive.wait_until(world => (world.shoals[0].center - vec2(46, 83)).length() < 7)
  dive.draw_when(world => {
    shoal.all(id => 0.5 < world.habitat.fish[id].alarm < 0.6)
      and shoal.all(id => world.habitat.ledger.clients[id].place == :watching(:nip))
  })

  // They swim close together, so some hide each other's lines.
  habitat = dive.twin.habitat
  expect shoal.count(id => line_contrast(dive, id, :nip, color => color.r - color.g) > 40) >= 3
  for id in shoal {
    face = dive.color(signs.face_place(habitat.fish[id]) - vec2(0, 0.9))
    expect habitat.opinion(id, :nip) == 67 and face.r > 200 and face.g > 215 and face.b < 180
  }
}

test "a seedling is gray where it can't grow, and green for Moss where it's planted" {
  set_time_limit(15m)
  var dive = Dive()
  (open_water, open_sand) = (vec2(100, 20), vec2(56, 43))
  dive.tab.click("Plant a station")
  dive.hand.toggle_seedling(dive.twin)
  dive.press(open_water)
  dive.release()
  dive.draw()
  gray = dive.color(open_water + to_top_plate)
  expect gray.r > 100 and (gray.g - gray.b).abs() < 25
  expect is_red(dive.color(open_water - vec2(18, 6)))

  dive.press(open_sand)
  dive.release()
  dive.point(open_water)
  dive.draw_when(
    world => world.habitat.fish.all(
      one => (one.body.at - open_sand - to_top_plate).length() > one.species.length
    )
  )
  green = dive.color(open_sand + to_top_plate)
  expect green.g > green.r and green.g > green.b + 20
}

test "on a phone the panels fit, and a second finger doesn't drop the shoal" {
  set_time_limit(15m)
  tab = open_phone(390, 800, is_still: false)
  boxes = tab.bounding_boxes(css(".glass"))
  expect boxes.size == 5
  for index, box in boxes {
    expect box.x >= 0.0 and box.x + box.width <= 390.0 and box.y + box.height <= 800.0
    expect not boxes[..index].any(other => other.overlaps(box))
  }

  tab.finger_down(css("canvas"), 200.0, 250.0)
  tab.finger_move(css("canvas"), 150.0, 260.0)
  tab.finger_down(css("canvas"), 180.0, 580.0, finger: 2)
  tab.finger_up(finger: 2)
  expect tab.has_text(css(".hint"), "Let go at a station")
  tab.finger_up()
  expect tab.has_text(css(".hint"), "Drag through the water")
}

// ## The keyboard

// All that a pointer can do in the water.
type Deed = tap(Vec2) | plant(Vec2) | drag(Vec2, Vec2)

// The arrow keys move the hand 3 units at a time. The twin's hand is taken there by a pointer.
fn steer(edit dive: Dive, to: Vec2) {
  size = dive.twin.habitat.lagoon.size
  from = (dive.hand.spot else vec2(0.5, 0.5)) * size
  strides = ((to - from) / 3).map(along => along.round())
  (across, down) = (strides.x.to_int_clamped(-99, 99), strides.y.to_int_clamped(-99, 99))
  for _ in 0..across.abs() {
    dive.tab.press(if across < 0 { "left" } else { "right" })
  }

  for _ in 0..down.abs() {
    dive.tab.press(if down < 0 { "up" } else { "down" })
  }

  dive.hand.move(edit dive.twin, (from + strides * 3) / size)
}

fn press_enter_at(edit dive: Dive, at: Vec2) {
  steer(edit dive, at)
  dive.tab.press("enter")
  dive.hand.press(edit dive.twin, dive.hand.spot else panic("it has just moved"))
}

fn expect_labels_match_twin(dive: Dive) {
  (labels, boxes) = (reports.all(dive.twin), dive.tab.bounding_boxes(css(".label")))
  expect dive.tab.texts(css(".label b")) == labels.map(label => "{label.keeper.title}")
  for index, label in labels {
    box = boxes[index]
    expect (box.x + box.width / 2.0 - F64(label.spot.x) * 880.0).abs() < 2.0
    expect (box.y + box.height - F64(label.spot.y) * 550.0).abs() < 2.0
    expect dive.tab.texts(css(".audience"))[index]
      .starts_with(if label.has_client { "{label.spectators} watching" } else { "No client" })
  }
}

test "whatever a pointer can do in the water, the keys can do too" {
  set_time_limit(15m)
  var dive = Dive(is_still: true)
  dive.tab.press("tab")
  manta = dive.twin.habitat.fish.first_where(one => one.species == :manta) else panic("there's one")
  deeds: List<(Deed, Text)> = [
    (:drag(vec2(97, 52), vec2(106, 49)), "Pearl"),
    (:plant(vec2(56, 43)), "Moss"),
    (:tap(manta.body.at), "Manta ray"),
    (:tap(vec2(40, 22)), ""),
    (:drag(vec2(37, 22), vec2(40, 61)), ""),
  ]

  for (deed, card) in deeds {
    match deed {
      :tap(at) => press_enter_at(edit dive, at)
      :plant(at) => {
        dive.tab.press("n")
        dive.hand.toggle_seedling(dive.twin)
        press_enter_at(edit dive, at)
      }
      :drag(from, to) => {
        press_enter_at(edit dive, from)
        steer(edit dive, to)
        dive.tab.press("space")
      }
    }

    dive.hand.release(edit dive.twin)
    expect dive.tab.texts(css(".subject h2")).join("") == card
    expect dive.tab.is_visible("The reef is paused.")
    expect_labels_match_twin(dive)
  }

  // The shoal that was let go at Nip needs time to get there.
  dive.tab.press("f")
  wait(1s)
  dive.tab.press("p")
  dive.twin.run(4)
  expect dive.twin.habitat.ledger.spectators(:nip) > 6
  expect_labels_match_twin(dive)
}

type Means = mouse | finger | keys

test "a shoal that's held by the mouse, a finger or the keys counts alike on the label" {
  set_time_limit(15m)
  means = each(Means.all)
  var dive = if means == :finger {
    Dive { tab: open_phone(880, 550), twin: World.opening() }
  } else {
    Dive(is_still: true)
  }

  // The keys can reach both of these exactly. A drag from the first herds the fusiliers.
  (water, stage) = (vec2(40, 22), vec2(43, 55))
  match means {
    :mouse => {
      dive.press(water)
      dive.point(stage)
    }
    :finger => {
      dive.tab.finger_down(css("canvas"), 200.0, 110.0)
      dive.tab.finger_move(css("canvas"), 215.0, 275.0)
      dive.hand.press(edit dive.twin, water / Lagoon().size)
      dive.hand.move(edit dive.twin, stage / Lagoon().size)
    }
    :keys => {
      dive.tab.press("tab")
      press_enter_at(edit dive, water)
      steer(edit dive, stage)
    }
  }

  expect dive.tab.is_visible(
    "Keep holding to let the fusiliers watch Nip. Let go, and the fusiliers will queue there."
  )

  // They're still too far off to see.
  expect dive.tab.texts(css(".audience"))[0] == "2 watching · 18% bite risk"
  dive.hurry_until(world => world.habitat.steps == 126 * 60)
  expect dive.twin.habitat.ledger.queue(:nip).size == 1
  expect dive.tab.texts(css(".audience"))[0] == "9 watching · 6% bite risk"

  match means {
    :mouse => dive.tab.pointer_up()
    :finger => dive.tab.finger_up()
    :keys => dive.tab.press("enter")
  }

  expect dive.tab.texts(css(".audience"))[0].starts_with("1 watching")
}

// ## Night

test "at night the water is dark, and the coral glows" {
  set_time_limit(15m)
  var dive = Dive()
  dive.tab.click("Fast forward")
  dive.tab.set_frame_rate(4)
  wait(58s)
  dive.tab.click("Pause")
  dive.tab.set_frame_rate(60)
  wait(250ms)
  dive.draw()

  (water, coral) = (dive.colors(vec2(20, 4), vec2(50, 4)), dive.color(nip + to_top_plate))
  expect water.all(color => 40 < color.b < 170 and color.g < 110)
  expect coral.r > 140
}
