import shading { vec2 }
import test_tabs { BrowserTab, css, wait }
import ../life/world { with_belly }
import ../looking { Dive, open_desk }
import ../rules/cleaner { Cleaner }

with test_tabs

test "keys pick up a seedling, and put it down" {
  set_time_limit(8m)
  tab = open_desk(is_still: false)
  tab.press("n")
  expect tab.attribute("Plant a station", "aria-pressed") == "true"
  tab.press("escape")
  expect tab.attribute("Plant a station", "aria-pressed") == "false"
}

test "a reef whose stations are all closed is still drawn, and asks for one" {
  set_time_limit(8m)
  var dive = Dive()
  for name in ["Nip", "Pearl", "Ziggy"] {
    dive.tab.click(css(".label b", text: name))
    dive.tab.click("Close station")
  }

  wait(2s)
  dive.draw()
  expect dive.tab.is_visible("There's nowhere to be cleaned. Plant a station.")
  bare_sand =
    dive.color(dive.twin.habitat.foot(:nip) else panic("the twin's station is still open"))
  expect bare_sand.g > bare_sand.r + 40
}

test "a shortcut that's held down acts once" {
  set_time_limit(8m)
  tab = open_desk()
  for command in commands {
    // This gives Escape two things to put away.
    tab.click(css(".label b", text: "Nip"))
    if command.id == :cancel { tab.click("Plant a station") }

    untouched = controls(tab)
    tab.key_down(command.keys)
    pressed = controls(tab)
    expect pressed != untouched
    tab.key_repeat(command.keys)
    tab.key_up(command.keys)
    expect controls(tab) == pressed
    tab.press("escape")
  }
}

// Which of the toolbar's buttons are on, and how many cards and dialogs are open.
fn controls(tab: BrowserTab) -> (List<Text>, Int) {
  on = ["Plant a station", "Pause", "Fast forward"].filter(
    name => tab.attribute(name, "aria-pressed") == "true"
  )
  (on.map(name => "{name}"), tab.count(css(".subject, .guide")))
}

test "when every idle cleaner is hungry, the toolbar names the one that will be ready first" {
  var world = World(1)
  for keeper in Cleaner.all {
    world.close_station(keeper)
    world = with_belly(world, keeper, if keeper == :juno { 24 } else { 3 })
  }

  expect obstacle(world)
    == "Nobody can be planted until Juno, who is hungry, has foraged from 24 back to 25."
  expect hint(world, Hand(), false) == "There's nowhere to be cleaned."
  world.run(2)
  expect obstacle(world) is none
}

test "while a shoal is held at a station, the hint names that cleaner" {
  var world = World(1), hand = Hand()
  hand.press(edit world, vec2(0.3, 0.05))
  hand.move(edit world, vec2(0.35, 0.05))
  in_open_water = "Let go at a station, and the fusiliers will queue there."
  expect hint(world, hand, false) == in_open_water

  hand.move(edit world, vec2(0.79, 0.6))
  expect hint(world, hand, false)
    == "Keep holding to let the fusiliers watch Ziggy. Let go, and the fusiliers will queue there."
  world.close_station(:ziggy)
  expect hint(world, hand, false) == in_open_water
}
