import shading { vec2 }
import test_tabs { BrowserTab, css, role, wait }
import ../life/world { with_belly }
import ../looking { Dive, open_desk, open_phone }
import ../rules/cleaner { Cleaner }

with test_tabs

test "fast forward is four times as fast, and neither a pause nor a lost GPU changes the reef" {
  set_time_limit(8m)
  var dive = Dive(is_still: true)
  tab = dive.tab
  expect tab.is_visible("The reef is paused.")
  tab.click(css(".label b", text: "Nip"))
  tab.click("Call a shoal")
  tab.click("Fast forward")
  wait(2s)
  tab.press("p")
  wait(1s)
  tab.lose_gpu(missing_for: 1s)
  wait(1s)

  dive.twin.call_shoal(:nip)
  dive.twin.run(8)
  ledger = dive.twin.habitat.ledger
  expect ledger.spectators(:nip) > 4
  expect tab.texts(css(".audience"))[0].starts_with("{ledger.spectators(:nip)} watching")
  expect tab.texts(css(".diet"))[0].starts_with("{ledger.meals_of(:nip)} meals")

  wait(2s)
  dive.draw()
  expect dive.color(dive.twin.habitat.lagoon.size * 0.1).b > 100
}

test "keys pick up a seedling, put it down, and open the field guide" {
  set_time_limit(8m)
  tab = open_desk(is_still: false)
  tab.press("n")
  expect tab.attribute("Plant a station", "aria-pressed") == "true"
  tab.press("escape")
  expect tab.attribute("Plant a station", "aria-pressed") == "false"

  tab.press("?")
  expect tab.has_text(role(:dialog), "A red ring is a stolen bite.")
  expect tab.has_text(role(:dialog), "Does cheating pay? Plant Fang")
  expect tab.has_text(role(:dialog), "Holding a shoal at a station lets it watch")
  tab.click("Back to the reef")
  expect tab.count(role(:dialog)) == 0
}

test "a reef whose stations are all closed is still drawn, and asks for one" {
  set_time_limit(8m)
  var dive = Dive()
  for name in ["Nip", "Pearl", "Ziggy"] {
    dive.tab.click(css(".label b", text: name))
    dive.tab.click("Close station")
  }

  wait(2s)
  dive.draw()
  expect dive.tab.is_visible("There's nowhere to be cleaned. Plant a station.")
  bare_sand =
    dive.color(dive.twin.habitat.foot(:nip) else panic("the twin's station is still open"))
  expect bare_sand.g > bare_sand.r + 40
}

test "a shortcut that's held down acts once" {
  set_time_limit(8m)
  tab = open_desk()
  for command in commands {
    // This gives Escape two things to put away.
    tab.click(css(".label b", text: "Nip"))
    if command.id == :cancel { tab.click("Plant a station") }

    untouched = controls(tab)
    tab.key_down(command.keys)
    pressed = controls(tab)
    expect pressed != untouched
    tab.key_repeat(command.keys)
    tab.key_up(command.keys)
    expect controls(tab) == pressed
    tab.press("escape")
  }
}

// Which of the toolbar's buttons are on, and how many cards and dialogs are open.
fn controls(tab: BrowserTab) -> (List<Text>, Int) {
  on = ["Plant a station", "Pause", "Fast forward"].filter(
    name => tab.attribute(name, "aria-pressed") == "true"
  )
  (on.map(name => "{name}"), tab.count(css(".subject, .guide")))
}

test "a station can be planted with the keyboard alone" {
  set_time_limit(8m)
  tab = open_desk()
  tab.press_in("Plant a station", "enter")
  for _ in 0..11 { tab.press("left") }
  for _ in 0..4 { tab.press("up") }
  tab.press("enter")
  expect tab.texts(css(".label b")) == ["Nip", "Pearl", "Ziggy", "Moss"]
}

test "the keys have a ring until a pointer takes over, and drop a shoal on Escape or Tab" {
  set_time_limit(8m)
  tab = open_desk()
  expect tab.count(css(".ring")) == 0
  tab.press("tab")
  ring = tab.bounding_box(css(".ring"))
  expect (ring.x + ring.width / 2.0, ring.y + ring.height / 2.0) == (440.0, 275.0)
  tab.point_at(css("canvas"), 500.0, 60.0)
  expect tab.count(css(".ring")) == 0

  for key in ["escape", "tab"] {
    tab.key_down("enter")
    tab.key_repeat("enter")
    tab.key_up("enter")
    expect tab.has_text(css(".hint"), "Let go at a station")
    tab.press(key)
    expect tab.is_visible("The reef is paused.")
  }

  expect tab.count(css(".ring")) == 0
}

test "the field guide opens at its beginning, in a window that's too short for it" {
  set_time_limit(8m)
  tab = open_phone(375, 600)
  tab.click("Field guide")
  expect tab.bounding_box(css(".guide h2")).y > tab.bounding_box(role(:dialog)).y
}

test "when every idle cleaner is hungry, the toolbar names the one that will be ready first" {
  var world = World(1)
  for keeper in Cleaner.all {
    world.close_station(keeper)
    world = with_belly(world, keeper, if keeper == :juno { 24 } else { 3 })
  }

  expect obstacle(world)
    == "Nobody can be planted until Juno, who is hungry, has foraged from 24 back to 25."
  expect hint(world, Hand(), false) == "There's nowhere to be cleaned."
  world.run(2)
  expect obstacle(world) is none
}

test "while a shoal is held at a station, the hint names that cleaner" {
  var world = World(1), hand = Hand()
  hand.press(edit world, vec2(0.3, 0.05))
  hand.move(edit world, vec2(0.35, 0.05))
  in_open_water = "Let go at a station, and the fusiliers will queue there."
  expect hint(world, hand, false) == in_open_water

  hand.move(edit world, vec2(0.79, 0.6))
  expect hint(world, hand, false)
    == "Keep holding to let the fusiliers watch Ziggy. Let go, and the fusiliers will queue there."
  world.close_station(:ziggy)
  expect hint(world, hand, false) == in_open_water
}
