// The scenery and the creatures, as the page draws them.
import shading { vec2 }
import test_tabs { wait }
import ../life/home
import ../life/lagoon { Lagoon }
import ../looking { Dive }
import ./pixels { in_plain_view, is_blue, latest_echo, skin, to_top_plate }

with test_tabs

// Where the first stations stand.
const nip = vec2(42.2, 70.4)
const ziggy = vec2(139, 78.1)

// ## Scenery

// Luck: no fish is in front of the places that this looks at.
test "the first picture has water, sand, trails, homes, and stations in their cleaners' colors" {
  set_time_limit(15m)
  var dive = Dive()
  dive.draw()
  (water, sand) = (dive.color(vec2(60, 18)), dive.color(vec2(88, 94)))
  expect water.b > water.g + 20 and water.g > water.r + 40
  expect (sand.b - sand.g).abs() < 20 and sand.g > sand.r + 40

  (pink, gold) = (dive.color(nip + to_top_plate), dive.color(ziggy + to_top_plate))
  expect pink.r > pink.b + 30 and pink.b > pink.g
  expect gold.r > gold.g and gold.g > gold.b + 40

  // The clownfish can only reach Nip, and the yellow tangs have a choice.
  (captive, choosy) = (Lagoon().place(home.all[1].spot), Lagoon().place(home.all[4].spot))
  expect dive.colors(captive.mix(nip, 0.55), captive.mix(nip, 0.65))
    .any(bead => bead.r > 190 and bead.b < 130)
  expect dive.colors(choosy.mix(ziggy, 0.15), choosy.mix(ziggy, 0.25))
    .any(bead => bead.r > 170 and bead.b > 210)

  // A home's rock is much less green than the sand that it hides.
  for patch in home.all {
    rock = dive.color(Lagoon().place(patch.spot) - vec2(0, 1))
    expect rock.g < rock.r + 50
  }
}

// Luck: no fish is in front of the places that this looks at.
test "at night the water is dark, and the coral glows" {
  set_time_limit(15m)
  var dive = Dive()
  dive.tab.click("Fast forward")
  dive.tab.set_frame_rate(4)
  wait(58s)
  dive.tab.click("Pause")
  dive.tab.set_frame_rate(60)
  wait(250ms)
  dive.draw()

  (water, coral) = (dive.colors(vec2(20, 4), vec2(50, 4)), dive.color(nip + to_top_plate))
  expect water.all(color => 40 < color.b < 170 and color.g < 110)
  expect coral.r > 140
}

// ## Creatures

// Luck: these three kinds are soon in plain view at once.
test "fish are drawn where they swim, with a speck for each parasite" {
  set_time_limit(15m)
  var dive = Dive()
  dive.draw_when(world => {
    in_plain_view(world, :yellow_tang) is some(id)
      and 1 < world.habitat.parasites(id) < 8
      and in_plain_view(world, :anthias) is not none
      and in_plain_view(world, :blue_tang) is not none
  })

  (yellow, pink) = (skin(dive, :yellow_tang, -0.21, 0), skin(dive, :anthias, -0.21, 0))
  expect yellow.r > 180 and yellow.g > 160 and yellow.b < 130
  expect pink.r > 180 and pink.g < 160 and pink.b > 100
  expect is_blue(skin(dive, :blue_tang, 0.1, 0.16))

  id = in_plain_view(dive.twin, :yellow_tang) else panic("one was waited for")
  (tang, parasites) = (dive.twin.habitat.fish[id], dive.twin.habitat.parasites(id))
  for nth in 0..8 {
    expect (dive.color(tang.parasite_place(nth)).r < 170) == (nth < parasites)
  }
}

// Luck: each of them soon comes into plain view.
test "the manta and the turtle pass through" {
  set_time_limit(15m)
  var dive = Dive()
  dive.draw_when(world => in_plain_view(world, :manta) is not none)
  manta = skin(dive, :manta, -0.16, 0)
  expect manta.b > manta.g + 25 and manta.g < 135 and manta.r > 50

  dive.draw_when(world => in_plain_view(world, :turtle) is not none)
  turtle = skin(dive, :turtle, -0.21, 0)
  expect turtle.g > turtle.b + 20
}

// Luck: Nip is soon without a client.
test "a cleaner dances over its station, with a black stripe on a pale body" {
  set_time_limit(15m)
  var dive = Dive()

  // While it has a client, faces and sparkles may be in front of it.
  dive.draw_when(world => {
    world.habitat.ledger.served_by(:nip) is none
      and latest_echo(world, :nip) is none
      and world.wrasse(:nip).body.facing.abs() > 0.99
  })

  body = dive.twin.wrasse(:nip).body
  expect (body.at - nip).length() < 19
  across = dive.colors(body.at - body.down() * 0.6, body.at + body.down() * 0.6)
  expect across.any(color => color.b < 110 and color.r < 110)
  expect across.any(color => color.b > 210 and color.r > 170)
}
