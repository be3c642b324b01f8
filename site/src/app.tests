import shading { vec2 }
import test_tabs { TestColor, open_tab }
import ./draw/signs
import ./life/home
import ./life/lagoon { Lagoon }
import ./life/species { Species }
import ./life/wrasse { Service }
import ./looking { Dive }

with test_tabs

// Where the first stations stand.
const nip = vec2(42.2, 70.4)
const ziggy = vec2(139, 78.1)

// From a station's foot to the top of its coral.
const to_top_plate = vec2(0, -9.2)

test "a browser with no GPU is told what's missing" {
  tab = open_tab("/")
  expect tab.is_visible("This page needs a browser that has WebGPU.")
}

test "the first picture has water, sand, trails, homes, and stations in their cleaners' colors" {
  set_time_limit(8m)
  var dive = Dive()
  dive.develop()
  (water, sand) = (dive.color(vec2(60, 18)), dive.color(vec2(88, 94)))
  expect water.b > water.g + 20 and water.g > water.r + 40
  expect (sand.b - sand.g).abs() < 20 and sand.g > sand.r + 40

  (pink, gold) = (dive.color(nip + to_top_plate), dive.color(ziggy + to_top_plate))
  expect pink.r > pink.b + 30 and pink.b > pink.g
  expect gold.r > gold.g and gold.g > gold.b + 40

  // The clownfish can only reach Nip, and the yellow tangs have a choice.
  (captive, choosy) = (Lagoon().place(home.all[1].spot), Lagoon().place(home.all[4].spot))
  expect dive.colors(captive.mix(nip, 0.55), captive.mix(nip, 0.65))
    .any(bead => bead.r > 190 and bead.b < 130)
  expect dive.colors(choosy.mix(ziggy, 0.15), choosy.mix(ziggy, 0.25))
    .any(bead => bead.r > 170 and bead.b > 210)

  // A home's rock is much less green than the sand that it hides.
  for patch in home.all {
    rock = dive.color(Lagoon().place(patch.spot) - vec2(0, 1))
    expect rock.g < rock.r + 50
  }
}

// A fish of this kind that's side on, and that no other is in front of.
fn in_plain_view(dive: Dive, species: Species) -> Int {
  school = dive.twin.habitat.fish
  school.find_where(one => {
    neighbors = school.count(other => (other.body.at - one.body.at).length() < 4.5)
    one.species == species and one.body.facing.abs() > 0.95 and one.jolt == 0 and neighbors == 1
  }) else panic("none of that kind is in plain view")
}

// The color of a fish's flank, behind where its parasites cling.
fn flank(dive: Dive, species: Species) -> TestColor {
  one = dive.twin.habitat.fish[in_plain_view(dive, species)]
  dive.color(one.body.at - one.body.forward() * (one.species.length * 0.21))
}

// A blue tang's flank is where its yellow tail begins, so this looks at its belly.
fn expect_blue_tang(dive: Dive) {
  body = dive.twin.habitat.fish[in_plain_view(dive, :blue_tang)].body
  blue = dive.color(body.at + body.down() * 1.2 + body.forward() * 0.7)
  expect blue.b > 200 and blue.g < 150 and blue.r < 110
}

test "fish are drawn where they swim, with a speck for each parasite" {
  set_time_limit(8m)
  var dive = Dive()
  dive.develop()
  (yellow, pink) = (flank(dive, :yellow_tang), flank(dive, :anthias))
  expect yellow.r > 180 and yellow.g > 160 and yellow.b < 130
  expect pink.r > 180 and pink.g < 160 and pink.b > 100

  expect_blue_tang(dive)

  id = in_plain_view(dive, :yellow_tang)
  (tang, parasites) = (dive.twin.habitat.fish[id], dive.twin.habitat.parasites(id))
  expect 0 < parasites < 8
  for nth in 0..8 {
    expect (dive.color(tang.parasite_place(nth)).r < 170) == (nth < parasites)
  }
}

test "a cleaner dances over its station, with a black stripe on a pale body" {
  set_time_limit(8m)
  var dive = Dive()

  // While it has a client, faces and sparkles may be in front of it.
  dive.wait_until(world => {
    world.habitat.ledger.served_by(:nip) is none
      and world.echoes.all(echo => echo.service.keeper != :nip)
      and world.wrasses[0].body.facing.abs() > 0.99
  })

  dive.develop()
  body = dive.twin.wrasses[0].body
  expect (body.at - nip).length() < 19
  across = dive.colors(body.at - body.down() * 0.6, body.at + body.down() * 0.6)
  expect across.any(color => color.b < 110 and color.r < 110)
  expect across.any(color => color.b > 210 and color.r > 170)
}

fn is_red(color: TestColor) -> Bool { color.r > 190 and color.g < 150 and color.b < 150 }

test "a bite flushes its victim, sends out a red ring, and sours the faces in the queue" {
  set_time_limit(8m)
  var dive = Dive()
  dive.wait_until(
    world => world.echoes.any(
      echo => echo.age < 0.05
        and echo.service is Service { keeper: :nip, mouthful: :slime, spectators: 3..=9, .. }
    )
  )
  dive.develop()
  habitat = dive.twin.habitat

  victim = habitat.fish[habitat.ledger.served_by(:nip) else panic("a captive client stays")]

  // Drops of slime hide some of it.
  expect dive.colors(
    victim.body.at - victim.body.forward() * 2,
    victim.body.at + victim.body.forward() * 2,
  ).count(is_red) > 3

  bite =
    dive.twin.echoes.last_where(echo => echo.service.keeper == :nip) else panic("Nip has bitten")
  expect dive.colors(bite.service.at - vec2(0, 4), bite.service.at - vec2(0, 8))
    .any(color => is_red(color) and color.r > 235)

  for id in habitat.ledger.queue(:nip) {
    face = dive.color(signs.face_place(habitat.fish[id]) - vec2(0, 0.9))
    expect face.r > 240 and face.g < 210 and face.b < 110
  }
}

test "an honest cleaner's meals twinkle, and its client's face is green" {
  set_time_limit(8m)
  var dive = Dive()
  dive.wait_until(world => {
    is_pleased = world.habitat.ledger.served_by(:pearl) is some(id)
      and world.habitat.opinion(id, :pearl) > 70
      and world.habitat.parasites(id) > 0
    is_pleased and world.echoes.any(echo => echo.age < 0.05 and echo.service.keeper == :pearl)
  })

  dive.develop()

  client = dive.twin.habitat.fish[
    dive.twin.habitat.ledger.served_by(:pearl) else panic("it isn't clean yet")
  ]
  face = dive.color(signs.face_place(client) - vec2(0, 0.7))
  expect face.g > face.r + 20 and face.g > face.b + 60

  meal =
    dive.twin.echoes.last_where(echo => echo.service.keeper == :pearl) else panic("Pearl has eaten")
  twinkle = dive.color(meal.service.at - vec2(0, meal.age * 5))
  expect twinkle.r == 255 and twinkle.g == 255
}

test "a shoal follows golden plankton to a station, and queues there" {
  set_time_limit(8m)
  var dive = Dive()
  dive.press(dive.twin.habitat.fish[dive.twin.shoals[0].members[0]].body.at)
  dive.point(vec2(25, 55))
  expect dive.tab.is_visible("Let go at a station, and the blue tangs will queue there.")
  dive.develop()
  plankton = dive.color(vec2(25, 55))
  expect plankton.r > 200 and plankton.g > 200

  dive.release()
  dive.wait_until(
    world => world.shoals[0].members.all(
      id => world.habitat.is_at(id, :nip) and world.habitat.fish[id].body.velocity.length() < 8
    )
  )
  dive.develop()
  expect_blue_tang(dive)
}

test "a seedling is gray where it can't grow, and green for Moss where it's planted" {
  set_time_limit(8m)
  var dive = Dive()
  dive.tab.click("Plant a station")
  dive.press(vec2(100, 20))
  dive.release()
  dive.develop()
  gray = dive.color(vec2(100, 20) + to_top_plate)
  expect gray.r > 100 and (gray.g - gray.b).abs() < 25
  expect is_red(dive.color(vec2(82, 14)))

  dive.press(vec2(56, 43))
  dive.release()
  dive.point(vec2(100, 20))
  dive.develop()
  green = dive.color(vec2(56, 43) + to_top_plate)
  expect green.g > green.r and green.g > green.b + 20
}
