import shading { vec2 }
import test_tabs { BoundingBox, css, wait }
import ../looking { Dive }

with test_tabs

test "a label and a card tell of a cleaner's audience and diet, and the card can close its station" {
  set_time_limit(8m)
  dive = Dive(is_still: true)
  tab = dive.tab
  expect tab.texts(css(".label small")) == ["Monopoly", "Competition", "Competition"]
  expect tab.texts(css(".audience"))
    == ["2 watching · 18% bite risk", "5 watching · 1% bite risk", "5 watching · 4% bite risk"]

  // Nip's coral stands at (211, 352), and its client hangs some 80 pixels above that.
  box = tab.bounding_boxes(css(".label"))[0]
  expect (box.x + box.width / 2.0 - 211.0).abs() < 2.0 and 230.0 < box.y + box.height < 255.0

  tab.click(css(".label b", text: "Nip"))
  expect tab.texts(css(".subject p, .subject h3")) == [
    "Shameless, and a little wary",
    "124 meals earned, 15 bites stolen",
    "Chance of biting a resident with no choice, by how many are watching",
  ]
  expect tab.texts(css(".risk")).join(" ") == "44% 26% 18% 14% 12% 10% 8% 7% 6%"
  expect tab.texts(css(".now .watchers")) == ["2"]

  tab.click(css(".label b", text: "Pearl"))
  tab.click("Close station")
  expect tab.count(css(".subject")) == 0
  expect tab.texts(css(".label b")) == ["Nip", "Ziggy"]
  expect tab.texts(css(".label small")) == ["Monopoly", "Monopoly"]
}

// The proofs stop at the World, and the page could still swap that for another.
test "a cleaner's meals and bites outlast closing, planting, dragging, herding and resizing" {
  set_time_limit(8m)
  var dive = Dive()
  dive.wait_until(world => world.habitat.ledger.meals_of(:nip) == 126)
  dive.tab.click("Pause")
  dive.tab.click(css(".label b", text: "Nip"))
  diet = dive.tab.texts(css(".diet"))
  expect diet[0].starts_with("126 meals")

  dive.tab.click("Call a shoal")
  dive.tab.click("Close station")
  dive.tab.click("Plant a station")
  dive.press(vec2(42, 70))
  dive.point(vec2(50, 78))
  dive.release()
  dive.press(vec2(100, 5))
  dive.point(vec2(50, 70))
  expect dive.tab.has_text(css(".hint"), "Let go at a station")
  dive.release()
  dive.tab.resize(1000, 550)
  wait(100ms)

  dive.tab.click(css(".label b", text: "Nip"))
  expect dive.tab.texts(css(".label b")) == ["Pearl", "Ziggy", "Nip"]
  expect dive.tab.texts(css(".audience"))[2] == "No client"
  expect dive.tab.texts(css(".diet")) == diet
}

test "a fish's card tells of its choices, its parasites and its opinions" {
  set_time_limit(8m)
  var dive = Dive(is_still: true)
  id = dive.twin.habitat.ledger.clients.find_where(
    fish => fish.memory(:nip).bites_felt < fish.memory(:nip).bites_seen
  ) else panic("nobody has seen Nip bite")
  client = copy dive.twin.habitat.ledger.clients[id]
  dive.press(dive.twin.habitat.fish[id].body.at)
  dive.release()

  memory = client.memory(:nip)
  expect dive.tab.texts(css(".subject p"))
    == ["A resident that can only reach Nip", client.parasites.with_noun("parasite", "parasites")]
  expect dive.tab.texts(css(".subject small"))
    == ["felt {memory.bites_felt}, saw {memory.bites_seen}", "felt 0, saw 0", "felt 0, saw 0"]
  expect dive.tab.texts(css(".subject .figure")) == ["{memory.opinion}", "50", "50"]

  dive.tab.press("escape")
  expect dive.tab.count(css(".subject")) == 0
}

test "a fish's situation depends on the stations in its reach" {
  var world = World(1)
  expect situation(world, 11) == "A resident with a choice of 2 cleaners"
  expect situation(world, 23) == "A traveler, free to go anywhere"
  world.move_station(:nip, vec2(0.22, 0.89))
  expect situation(world, 0) == "A resident with no cleaner in reach"
}

test "on a phone, a tap on a station doesn't press the button that opens under the finger" {
  set_time_limit(8m)
  tab = looking.still_phone(844, 390)
  tab.finger_down(css("canvas"), 665.0, 255.0)
  tab.finger_up()
  wait(50ms)
  expect tab.texts(css(".label b")) == ["Nip", "Pearl", "Ziggy"]
  expect tab.texts(css(".subject h2")) == ["Ziggy"]
  expect tab.bounding_box("Close station")
    .overlaps(BoundingBox { x: 665.0, y: 255.0, width: 1.0, height: 1.0 })
}
