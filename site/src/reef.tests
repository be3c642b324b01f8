// What a press does on the page. Places are in pixels, and each reef begins paused.
import test_tabs { BoundingBox, BrowserTab, css, wait }
import ./looking { click_after_touch, hurry, label_of, open_desk, open_phone, tap_water }

with test_tabs

fn press_at(tab: BrowserTab, x: F64, y: F64) {
  tab.point_at(css("canvas"), x, y)
  tab.pointer_down()
}

// ## Taps

// Moss is planted beside Nip in one window, and the two stations overlap in the next.
fn crowded(from: (Int, Int), moss: (F64, F64), to: (Int, Int)) -> BrowserTab {
  tab = open_phone(from.0, from.1)
  tab.tap("Plant a station")
  tap_water(tab, moss.0, moss.1)
  click_after_touch(tab, "Put away")
  tab.resize(to.0, to.1)
  wait(50ms)
  expect tab.texts(css(".label small"))[3] == "Competition"
  tab
}

test "a tap that slips opens a crowded station's card, and leaves it where it was" {
  set_time_limit(8m)
  tab = crowded((390, 844), (94.0, 425.0), (844, 390))
  before = label_of(tab, "Nip")
  tab.finger_down(css("canvas"), 202.0, 245.0)
  tab.finger_move(css("canvas"), 203.0, 245.0)
  tab.finger_up()
  expect tab.texts(css(".subject h2")) == ["Nip"]
  expect label_of(tab, "Nip") == before
  expect tab.texts(css(".label small"))[3] == "Competition"
}

test "Enter takes hold of a crowded station and lets it go, without moving it" {
  set_time_limit(8m)
  tab = crowded((700, 900), (168.0, 420.0), (1600, 900))
  before = label_of(tab, "Nip")
  tab.focus(css("canvas"))
  tab.point_at(css("canvas"), 384.0, 570.0)
  for hands_full in [1, 0] {
    tab.press("enter")
    expect tab.texts(css(".subject h2")) == ["Nip"]
    expect tab.count(css("canvas.holding")) == hands_full
    expect label_of(tab, "Nip") == before
  }
}

test "a tap on the sand leaves a queue alone, and a drag from there herds it" {
  set_time_limit(8m)
  tab = open_desk()
  for slip in [0.0, 5.0] {
    press_at(tab, 560.0, 310.0)
    tab.point_at(css("canvas"), 560.0 + slip, 310.0)
    tab.pointer_up()
    expect tab.texts(css(".audience"))[1] == "5 watching · 1% bite risk"
  }

  press_at(tab, 560.0, 310.0)
  tab.point_at(css("canvas"), 560.0, 100.0)
  expect tab.is_visible("Let go at a station, and the blue tangs will queue there.")
}

// ## What a press picks

// The manta and the fusiliers are in Ziggy's queue.
fn crowd_at_ziggy() -> BrowserTab {
  tab = open_desk()
  hurry(tab, 178)
  tab
}

test "a press on coral beside the manta takes the station" {
  set_time_limit(8m)
  tab = crowd_at_ziggy()
  before = label_of(tab, "Ziggy")
  press_at(tab, 728.0, 354.0)
  tab.point_at(css("canvas"), 450.0, 440.0)
  expect tab.texts(css(".subject h2")) == ["Ziggy"]
  expect label_of(tab, "Ziggy").x < before.x - 200.0
  expect tab.texts(css(".hint"))
    == ["An amber trail leads from a home that has no other cleaner in reach."]
}

test "a press on the manta, or on a fusilier in front of it, meets that fish and herds its shoal" {
  set_time_limit(8m)
  tab = crowd_at_ziggy()
  for (x, y, title, party) in [
    (770.0, 347.0, "Fusilier", "fusiliers"),
    (755.0, 315.0, "Manta ray", "manta"),
  ] {
    press_at(tab, x, y)
    expect tab.texts(css(".subject h2")) == [title]
    tab.point_at(css("canvas"), 500.0, 40.0)
    expect tab.is_visible("Let go at a station, and the {party} will queue there.")
    tab.pointer_up()
    tab.press("escape")
  }
}

test "a drag from a resident herds a free shoal before a visiting one, unless that's much nearer" {
  set_time_limit(8m)
  (x, y, title, party) = each(
    (265.0, 436.0, "Coral grouper", "fusiliers"),
    (482.0, 400.0, "Butterflyfish", "blue tangs"),
  )
  tab = open_desk()
  press_at(tab, x, y)
  tab.point_at(css("canvas"), 400.0, 60.0)
  expect tab.texts(css(".subject h2")) == [title]
  expect tab.texts(css(".hint")) == ["Let go at a station, and the {party} will queue there."]
}

// ## Enter

// The mouse only points, and it's the key that presses.
fn point_and_enter(tab: BrowserTab, x: F64, y: F64) {
  tab.focus(css("canvas"))
  tab.point_at(css("canvas"), x, y)
  tab.press("enter")
}

test "Enter on bare sand takes a shoal out of its queue, and an idle label counts no watchers" {
  set_time_limit(8m)
  tab = open_desk()
  point_and_enter(tab, 560.0, 310.0)
  expect tab.is_visible(
    "Keep holding to let the blue tangs watch Pearl. Let go, and the blue tangs will queue there."
  )
  expect tab.texts(css(".audience"))[1] == "No client"
}

test "with a card open, Enter on bare sand only puts it away" {
  set_time_limit(8m)
  tab = open_desk()
  tab.click(css(".label b", text: "Nip"))
  expect tab.count(css(".subject")) == 1
  point_and_enter(tab, 560.0, 310.0)
  expect tab.count(css(".subject")) == 0 and tab.count(css("canvas.holding")) == 0
  expect tab.texts(css(".audience"))[1] == "5 watching · 1% bite risk"
}

test "the mouse takes over a station that the keys hold, with no button down" {
  set_time_limit(8m)
  tab = open_desk()
  point_and_enter(tab, 466.0, 280.0)
  tab.point_at(css("canvas"), 800.0, 250.0)
  pearl = label_of(tab, "Pearl")
  expect (pearl.x + pearl.width / 2.0 - 800.0).abs() < 2.0
  expect tab.count(css("canvas.holding")) == 1
  expect tab.texts(css(".audience"))[1] == "No client"
  expect tab.texts(css(".label small"))[2] == "Monopoly"
}
