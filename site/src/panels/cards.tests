import shading { vec2 }
import test_tabs { BoundingBox, BrowserTab, css, wait }
import ../life/lagoon { Lagoon }
import ../looking { Dive, open_desk, open_phone }

with test_tabs

// Luck: the audiences, the risks and Nip's diet are the opening's.
test "a label and a card tell of a cleaner's audience and diet, and the card can close its station" {
  set_time_limit(8m)
  dive = Dive(is_still: true)
  tab = dive.tab
  expect tab.texts(css(".label small")) == ["Monopoly", "Competition", "Competition"]
  expect tab.texts(css(".audience"))
    == ["2 watching · 18% bite risk", "5 watching · 1% bite risk", "5 watching · 4% bite risk"]

  // Nip's coral stands at (211, 352), and its client hangs some 80 pixels above that.
  box = tab.bounding_boxes(css(".label"))[0]
  expect (box.x + box.width / 2.0 - 211.0).abs() < 2.0 and 230.0 < box.y + box.height < 255.0

  tab.click(css(".label b", text: "Nip"))
  expect tab.texts(css(".subject p, .subject h3")) == [
    "Shameless, and a little wary",
    "124 meals earned, 15 bites stolen",
    "Its last ten minutes, by the half minute",
    "Chance of biting a resident with no choice, by how many are watching",
  ]
  expect tab.texts(css(".risk")).join(" ") == "44% 26% 18% 14% 12% 10% 8% 7% 6%"
  expect tab.texts(css(".now .watchers")) == ["2"]

  tab.click(css(".label b", text: "Pearl"))
  tab.click("Close station")
  expect tab.count(css(".subject")) == 0
  expect tab.texts(css(".label b")) == ["Nip", "Ziggy"]
  expect tab.texts(css(".label small")) == ["Monopoly", "Monopoly"]
}

// Luck: the first fish that has seen more of Nip's bites than it felt is a captive in plain view.
test "a fish's card tells of its choices, its parasites and its opinions" {
  set_time_limit(8m)
  var dive = Dive(is_still: true)
  id = dive.twin.habitat.ledger.clients.find_where(
    fish => fish.memory(:nip).bites_felt < fish.memory(:nip).bites_seen
  ) else panic("nobody has seen Nip bite")
  client = copy dive.twin.habitat.ledger.clients[id]
  dive.press(dive.twin.habitat.fish[id].body.at)
  dive.release()

  memory = client.memory(:nip)
  expect dive.tab.texts(css(".subject p"))
    == ["A resident that can only reach Nip", client.parasites.with_noun("parasite", "parasites")]
  expect dive.tab.texts(css(".subject small"))
    == ["felt {memory.bites_felt}, saw {memory.bites_seen}", "felt 0, saw 0", "felt 0, saw 0"]
  expect dive.tab.texts(css(".subject .figure")) == ["{memory.opinion}", "50", "50"]

  dive.tab.press("escape")
  expect dive.tab.count(css(".subject")) == 0
}

// Luck: the last fusilier is in plain view at the opening, and has seen Nip bite once.
test "a held fusilier's card counts the bite that it saw" {
  set_time_limit(8m)
  var dive = Dive(is_still: true)
  id = dive.twin.shoals[1].members.last() else panic("a shoal has members")
  dive.press(dive.twin.habitat.fish[id].body.at)
  dive.point(vec2(42, 55))
  before = dive.tab.texts(css(".subject small"))
  expect dive.tab.texts(css(".subject h2")) == ["Fusilier"] and before[0] == "felt 0, saw 1"

  dive.hurry_until(world => world.habitat.fish[id].alarm > 0)
  expect dive.tab.texts(css(".subject small")) == ["felt 0, saw 2", before[1], before[2]]
  expect dive.tab.texts(css(".subject .figure"))[0] == "{dive.twin.habitat.opinion(id, :nip)}"
}

test "a fish's situation depends on the stations in its reach" {
  var world = World(1)
  expect situation(world, 11) == "A resident with a choice of 2 cleaners"
  expect situation(world, 23) == "A traveler, free to go anywhere"
  world.move_station(:nip, vec2(0.22, 0.89))
  expect situation(world, 0) == "A resident with no cleaner in reach"
}

test "a cleaner goes hungry and gives up in the viewer's hand, and its card stays to say so" {
  set_time_limit(8m)
  var dive = Dive(is_still: true)
  tab = dive.tab
  tab.click("Plant a station")
  tab.click(css(".offer b", text: "Fang"))
  dive.hand.toggle_seedling(dive.twin)
  dive.hand.pick(dive.twin, :fang)
  dive.press(vec2(158, 43))

  dive.hurry_until(world => world.belly(:fang) == 25)
  expect tab.count(css(".hungry")) == 0
  dive.hurry_until(world => world.belly(:fang) == 24)
  expect tab.texts(css(".label:last-of-type .hungry")) == ["Hungry"]
  expect tab.count(css("canvas.holding")) == 1 and tab.count(css(".gave-up")) == 0

  dive.hurry_until(world => world.quitters == [:fang])
  expect tab.count(css(".toast[data-kind=warning]")) == 1
  expect tab.has_text(
    css(".toast[data-kind=warning]"),
    "Fang went hungry, and gave up its station.",
  )
  expect tab.texts(css(".label b")) == ["Nip", "Pearl", "Ziggy"]
  expect tab.count(css("canvas.holding")) == 0
  expect tab.texts(css(".subject h2, .gave-up"))
    == ["Fang", "It went hungry, and gave up its station."]
  expect not tab.is_visible("Call a shoal") and not tab.is_visible("Close station")

  // It can't forage on a paused reef, and can't be picked until it has.
  dive.release()
  wait(6s)
  expect tab.count(css(".toast[data-kind=warning]")) == 0
  tab.press("n")
  expect tab.texts(css(".offer :disabled :is(b, .hungry, .fullness)"))
    == ["Fang", "Hungry", "Belly 0"]
  dive.hurry_until(world => world.belly(:fang) == 25)
  expect tab.count(css(".offer :disabled")) == 0
}

// Luck: at the opening, no fish hides the foot of Pearl's coral.
test "on a desk, a card never covers its own station, wherever that's dragged" {
  set_time_limit(8m)
  var dive = Dive(is_still: true)
  tab = dive.tab
  for name in ["Nip", "Ziggy"] {
    tab.click(css(".label b", text: name))
    tab.click("Close station")
  }

  tab.click(css(".label b", text: "Pearl"))
  tab.click("Show the figures")
  dive.press(vec2(93, 57))
  for (width, height) in [(880, 550), (740, 900), (1280, 720)] {
    tab.resize(width, height)
    wait(50ms)
    unit = F64(width) / F64(Lagoon(F32(width) / F32(height)).size.x)
    for across in [0.1, 0.3, 0.49, 0.51, 0.7, 0.9] {
      tab.point_at(css("canvas"), across * F64(width), 0.6 * F64(height))
      (label, card) = (tab.bounding_box(css(".label")), tab.bounding_box(css(".subject")))
      middle = label.x + label.width / 2.0
      expect (middle / F64(width) - across).abs() < 0.1

      // The coral is 24 units wide, and its foot is 22 below the label.
      coral = BoundingBox {
        x: middle - 12.0 * unit,
        y: label.y + label.height,
        width: 24.0 * unit,
        height: 24.0 * unit,
      }

      expect not card.overlaps(label) and not card.overlaps(coral)
      expect not card.overlaps(tab.bounding_box(css(".toolbar .row")))
    }
  }
}

fn is_inside(inner: BoundingBox, outer: BoundingBox) -> Bool {
  outer.x <= inner.x
    and inner.x + inner.width <= outer.x + outer.width
    and outer.y <= inner.y
    and inner.y + inner.height <= outer.y + outer.height
}

test "on a phone held either way, a card shows its record and its buttons, and scrolls to the rest" {
  set_time_limit(8m)
  (width, height) = each((844, 390), (667, 375), (360, 640))
  tab = open_phone(width, height)
  tab.tap(css(".label b", text: "Nip"))
  card = tab.bounding_box(css(".subject"))
  expect is_inside(card, BoundingBox { x: 0.0, y: 0.0, width: F64(width), height: F64(height) })
  expect not card.overlaps(tab.bounding_box(css(".toolbar .row")))
  expect is_inside(tab.bounding_box(css(".record")), tab.bounding_box(css(".scrolling")))

  tab.tap("Show the figures")
  expect not tab.overflows_horizontally(css(".figures"))
  tab.scroll_by(css(".scrolling"), 0.0, 1000.0)
  expect is_inside(tab.bounding_box(css(".risks")), tab.bounding_box(css(".scrolling")))
  expect tab.bounding_boxes(css(".put-away, .subject .row button"))
      .count(box => is_inside(box, card))
    == 3
}

// The title is only made transparent, which a tab can't see. So this asks whether the style sheet's
// selector for that matches.
fn is_title_hidden(tab: BrowserTab) -> Bool { tab.count(css("main:has(.on-left) h1")) == 1 }

// Luck: Pearl is at ease at the opening.
test "a card opens on the far side from its station, and hides the title if that's the left" {
  set_time_limit(8m)
  tab = open_desk()
  tab.click(css(".label b", text: "Nip"))
  expect tab.bounding_box(css(".subject")).x > 440.0 and not is_title_hidden(tab)
  tab.click(css(".label b", text: "Pearl"))
  expect tab.bounding_box(css(".subject")).x == 12.0 and is_title_hidden(tab)
  expect tab.texts(css(".subject p"))[0] == "Gentle, and at ease"
}

test mood {
  9  => "at ease"
  10 => "a little wary"
  49 => "a little wary"
  50 => "shaken by walkouts"
}
