// What the keys do in the water, on the page.
import shading { Vec2, vec2 }
import test_tabs { BrowserTab, css, wait }
import ../life/lagoon { Lagoon }
import ../life/reports
import ../life/world { World }
import ../looking { Dive, label_of, open_crowded_phone, open_desk, open_phone }

with test_tabs

// ## Enter, where places are in pixels

// The mouse only points, and it's the key that presses.
fn point_and_enter(tab: BrowserTab, x: F64, y: F64) {
  tab.focus(css("canvas"))
  tab.point_at(css("canvas"), x, y)
  tab.press("enter")
}

// Luck: at the opening, only the blue tangs are at Pearl, and no fish is at this place.
test "Enter on bare sand takes a shoal out of its queue, and an idle label counts no watchers" {
  set_time_limit(8m)
  tab = open_desk()
  point_and_enter(tab, 560.0, 310.0)
  expect tab.is_visible(
    "Keep holding to let the blue tangs watch Pearl. Let go, and the blue tangs will queue there."
  )
  expect tab.texts(css(".audience"))[1] == "No client"
}

// Luck: at the opening, Pearl has a queue of five, and no fish is at this place.
test "with a card open, Enter on bare sand only puts it away" {
  set_time_limit(8m)
  tab = open_desk()
  tab.click(css(".label b", text: "Nip"))
  expect tab.count(css(".subject")) == 1
  point_and_enter(tab, 560.0, 310.0)
  expect tab.count(css(".subject")) == 0 and tab.count(css("canvas.holding")) == 0
  expect tab.texts(css(".audience"))[1] == "5 watching · 1% bite risk"
}

// Luck: at the opening, no fish hides this part of Pearl's coral.
test "the mouse takes over a station that the keys hold, with no button down" {
  set_time_limit(8m)
  tab = open_desk()
  point_and_enter(tab, 466.0, 280.0)
  tab.point_at(css("canvas"), 800.0, 250.0)
  pearl = label_of(tab, "Pearl")
  expect (pearl.x + pearl.width / 2.0 - 800.0).abs() < 2.0
  expect tab.count(css("canvas.holding")) == 1
  expect tab.texts(css(".audience"))[1] == "No client"
  expect tab.texts(css(".label small"))[2] == "Monopoly"
}

// Luck: at the opening, no fish hides this part of Nip's coral.
test "Enter takes hold of a crowded station and lets it go, without moving it" {
  set_time_limit(8m)
  tab = open_crowded_phone((700, 900), (168.0, 420.0), (1600, 900))
  before = label_of(tab, "Nip")
  tab.focus(css("canvas"))
  tab.point_at(css("canvas"), 384.0, 570.0)
  for hands_full in [1, 0] {
    tab.press("enter")
    expect tab.texts(css(".subject h2")) == ["Nip"]
    expect tab.count(css("canvas.holding")) == hands_full
    expect label_of(tab, "Nip") == before
  }
}

// ## The ring

// Luck: at the opening, no fish is where Enter is pressed.
test "the keys have a ring until a pointer takes over, and drop a shoal on Escape or Tab" {
  set_time_limit(8m)
  tab = open_desk()
  expect tab.count(css(".ring")) == 0
  tab.press("tab")
  ring = tab.bounding_box(css(".ring"))
  expect (ring.x + ring.width / 2.0, ring.y + ring.height / 2.0) == (440.0, 275.0)
  tab.point_at(css("canvas"), 500.0, 60.0)
  expect tab.count(css(".ring")) == 0

  for key in ["escape", "tab"] {
    tab.key_down("enter")
    tab.key_repeat("enter")
    tab.key_up("enter")
    expect tab.has_text(css(".hint"), "Let go at a station")
    tab.press(key)
    expect tab.is_visible("The reef is paused.")
  }

  expect tab.count(css(".ring")) == 0
}

test "a station can be planted with the keyboard alone" {
  set_time_limit(8m)
  tab = open_desk()
  tab.press_in("Plant a station", "enter")
  for _ in 0..11 { tab.press("left") }
  for _ in 0..4 { tab.press("up") }
  tab.press("enter")
  expect tab.texts(css(".label b")) == ["Nip", "Pearl", "Ziggy", "Moss"]
}

// ## Beside a pointer, where places are in the lagoon's units

// All that a pointer can do in the water.
type Deed = tap(Vec2) | plant(Vec2) | drag(Vec2, Vec2)

// The arrow keys move the hand 3 units at a time. The twin's hand is taken there by a pointer.
fn steer(edit dive: Dive, to: Vec2) {
  size = dive.twin.habitat.lagoon.size
  from = (dive.hand.spot else vec2(0.5, 0.5)) * size
  strides = ((to - from) / 3).map(along => along.round())
  (across, down) = (strides.x.to_int_clamped(-99, 99), strides.y.to_int_clamped(-99, 99))
  for _ in 0..across.abs() {
    dive.tab.press(if across < 0 { "left" } else { "right" })
  }

  for _ in 0..down.abs() {
    dive.tab.press(if down < 0 { "up" } else { "down" })
  }

  dive.hand.move(edit dive.twin, (from + strides * 3) / size)
}

fn press_enter_at(edit dive: Dive, at: Vec2) {
  steer(edit dive, at)
  dive.tab.press("enter")
  dive.hand.press(edit dive.twin, dive.hand.spot else panic("it has just moved"))
}

fn expect_labels_match_twin(dive: Dive) {
  (labels, boxes) = (reports.all(dive.twin), dive.tab.bounding_boxes(css(".label")))
  expect dive.tab.texts(css(".label b")) == labels.map(label => "{label.keeper.title}")
  for index, label in labels {
    box = boxes[index]
    expect (box.x + box.width / 2.0 - F64(label.spot.x) * 880.0).abs() < 2.0
    expect (box.y + box.height - F64(label.spot.y) * 550.0).abs() < 2.0
    expect dive.tab.texts(css(".audience"))[index]
      .starts_with(if label.has_client { "{label.spectators} watching" } else { "No client" })
  }
}

// Luck: at the opening, the manta is in view, and no other fish is where the deeds begin.
test "whatever a pointer can do in the water, the keys can do too" {
  set_time_limit(15m)
  var dive = Dive(is_still: true)
  dive.tab.press("tab")
  manta = dive.twin.habitat.fish.first_where(one => one.species == :manta) else panic("there's one")
  deeds: List<(Deed, Text)> = [
    (:drag(vec2(97, 52), vec2(106, 49)), "Pearl"),
    (:plant(vec2(56, 43)), "Moss"),
    (:tap(manta.body.at), "Manta ray"),
    (:tap(vec2(40, 22)), ""),
    (:drag(vec2(37, 22), vec2(40, 61)), ""),
  ]

  for (deed, card) in deeds {
    match deed {
      :tap(at) => press_enter_at(edit dive, at)
      :plant(at) => {
        dive.tab.press("n")
        dive.hand.toggle_seedling(dive.twin)
        press_enter_at(edit dive, at)
      }
      :drag(from, to) => {
        press_enter_at(edit dive, from)
        steer(edit dive, to)
        dive.tab.press("space")
      }
    }

    dive.hand.release(edit dive.twin)
    expect dive.tab.texts(css(".subject h2")).join("") == card
    expect dive.tab.is_visible("The reef is paused.")
    expect_labels_match_twin(dive)
  }

  // The shoal that was let go at Nip needs time to get there.
  dive.tab.press("f")
  wait(1s)
  dive.tab.press("p")
  dive.twin.run(4)
  expect dive.twin.habitat.ledger.spectators(:nip) > 6
  expect_labels_match_twin(dive)
}

type Means = mouse | finger | keys

// Luck: Nip has a queue of two at the opening, and of one when the fusiliers have come.
test "a shoal that's held by the mouse, a finger or the keys counts alike on the label" {
  set_time_limit(15m)
  means = each(Means.all)
  var dive = if means == :finger {
    Dive { tab: open_phone(880, 550), twin: World.opening() }
  } else {
    Dive(is_still: true)
  }

  // The keys can reach both of these exactly. A drag from the first herds the fusiliers.
  (water, stage) = (vec2(40, 22), vec2(43, 55))
  match means {
    :mouse => {
      dive.press(water)
      dive.point(stage)
    }
    :finger => {
      dive.tab.finger_down(css("canvas"), 200.0, 110.0)
      dive.tab.finger_move(css("canvas"), 215.0, 275.0)
      dive.hand.press(edit dive.twin, water / Lagoon().size)
      dive.hand.move(edit dive.twin, stage / Lagoon().size)
    }
    :keys => {
      dive.tab.press("tab")
      press_enter_at(edit dive, water)
      steer(edit dive, stage)
    }
  }

  expect dive.tab.is_visible(
    "Keep holding to let the fusiliers watch Nip. Let go, and the fusiliers will queue there."
  )

  // They're still too far off to see.
  expect dive.tab.texts(css(".audience"))[0] == "2 watching · 18% bite risk"
  dive.hurry(5)
  expect dive.twin.habitat.ledger.queue(:nip).size == 1
  expect dive.tab.texts(css(".audience"))[0] == "9 watching · 6% bite risk"

  match means {
    :mouse => dive.tab.pointer_up()
    :finger => dive.tab.finger_up()
    :keys => dive.tab.press("enter")
  }

  expect dive.tab.texts(css(".audience"))[0].starts_with("1 watching")
}
