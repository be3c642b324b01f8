import shading { vec2 }
import test_tabs { css, wait }
import ./looking { Dive }

with test_tabs

// Luck: the shoal that's called gives Nip an audience of over four within 8 seconds.
test "fast forward is four times as fast, and neither a pause nor a lost GPU changes the reef" {
  set_time_limit(8m)
  var dive = Dive(is_still: true)
  tab = dive.tab
  expect tab.is_visible("The reef is paused.")
  tab.click(css(".label b", text: "Nip"))
  tab.click("Call a shoal")
  tab.click("Fast forward")
  wait(2s)
  tab.press("p")
  wait(1s)
  tab.lose_gpu(missing_for: 1s)
  wait(1s)

  dive.twin.call_shoal(:nip)
  dive.twin.run(8)
  ledger = dive.twin.habitat.ledger
  expect ledger.spectators(:nip) > 4
  expect tab.texts(css(".audience"))[0].starts_with("{ledger.spectators(:nip)} watching")
  expect tab.texts(css(".diet"))[0].starts_with("{ledger.meals_of(:nip)} meals")

  wait(2s)
  dive.draw()
  expect dive.color(dive.twin.habitat.lagoon.size * 0.1).b > 100
}

// The proofs stop at the World, and the page could still swap that for another.
// Luck: Nip has its 126th meal soon after the opening, while the fifth column is running.
test "a cleaner's meals and bites outlast closing, planting, dragging, herding and resizing" {
  set_time_limit(8m)
  var dive = Dive()
  dive.wait_until(world => world.habitat.ledger.meals_of(:nip) == 126)
  dive.tab.click("Pause")
  dive.tab.click(css(".label b", text: "Nip"))
  diet = dive.tab.texts(css(".diet"))
  expect diet[0].starts_with("126 meals")
  dive.tab.click("Show the figures")
  figures = dive.tab.texts(css(".figures tbody tr"))
  expect figures.size == 5

  dive.tab.click("Call a shoal")
  dive.tab.click("Close station")
  dive.tab.click("Plant a station")
  dive.press(vec2(42, 70))
  dive.point(vec2(50, 78))
  dive.release()
  dive.press(vec2(100, 5))
  dive.point(vec2(50, 70))
  expect dive.tab.has_text(css(".hint"), "watch Nip. Let go, and the")
  dive.release()
  dive.tab.resize(1000, 550)
  wait(100ms)

  dive.tab.click(css(".label b", text: "Nip"))
  expect dive.tab.texts(css(".label b")) == ["Pearl", "Ziggy", "Nip"]
  expect dive.tab.texts(css(".audience"))[2] == "No client"
  expect dive.tab.texts(css(".diet")) == diet
  dive.tab.click("Show the figures")
  expect dive.tab.texts(css(".figures tbody tr")) == figures
}
