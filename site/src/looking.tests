// Helpers for the tests that open the page, press on it and look at it.
import shading { Vec2 }
import test_tabs { BoundingBox, BrowserTab, TestColor, css, open_blank_tab, wait }
import ./input/hand { Hand }
import ./life/world { World }

// ## A tab, where places are in pixels

// Drawing is slow in a test, so it's off until it's asked for. A still tab asks for reduced motion,
// so its reef begins paused, and is exactly `World.opening()`.
fn open_reef(width: Int, height: Int, is_still: Bool, has_touch: Bool) -> BrowserTab {
  tab = open_blank_tab()
  tab.set_reduced_motion(is_still)
  tab.add_gpu()
  if has_touch { tab.add_touch_screen() }
  tab.resize(width, height)
  tab.visit("/")
  tab.set_gpu_drawing(false)
  wait(20ms)
  tab
}

pub fn open_desk(is_still: Bool = true) -> BrowserTab {
  open_reef(880, 550, is_still, has_touch: false)
}

// A desk has the lagoon's first shape, but a phone has to wait for a frame to reshape it.
pub fn open_phone(width: Int, height: Int, is_still: Bool = true) -> BrowserTab {
  tab = open_reef(width, height, is_still, has_touch: true)
  wait(30ms)
  tab
}

// Runs a paused reef on by whole seconds, at one to a frame. It uses the keys, so the pointer can
// hold something meanwhile.
pub fn hurry(tab: BrowserTab, seconds: Int) {
  tab.set_frame_rate(4)
  wait(250ms)
  tab.press("f")
  wait(250ms * seconds)
  tab.press("p")
}

pub fn tap_water(tab: BrowserTab, x: F64, y: F64) {
  tab.finger_down(css("canvas"), x, y)
  tab.finger_up()
}

// Chromium's touch emulation often drops a tap on a button that comes straight after a finger has
// been on the water. So a test that isn't about that button clicks it instead.
pub fn click_after_touch(tab: BrowserTab, button: Str) { tab.click(button) }

// Moss is planted beside Nip in one window, and the two stations overlap in the next.
pub fn open_crowded_phone(from: (Int, Int), moss: (F64, F64), to: (Int, Int)) -> BrowserTab {
  tab = open_phone(from.0, from.1)
  tab.tap("Plant a station")
  tap_water(tab, moss.0, moss.1)
  click_after_touch(tab, "Put away")
  tab.resize(to.0, to.1)
  wait(50ms)
  expect tab.texts(css(".label small"))[3] == "Competition"
  tab
}

pub fn label_of(tab: BrowserTab, name: Str) -> BoundingBox {
  index = tab.texts(css(".label b")).find_where(one => one == name) else panic("it has a label")
  tab.bounding_boxes(css(".label"))[index]
}

// ## A dive, where places are in the lagoon's units

// The window's pixels for each of the lagoon's units.
const scale = 5.0

// A tab, and a twin of its world that's stepped alongside it. The twin says where to look.
pub data Dive { tab: BrowserTab, twin: World, hand: Hand = Hand() }

pub fn Dive.new(is_still: Bool = false) -> Dive {
  Dive { tab: open_desk(is_still), twin: World.opening() }
}

// Lets time pass, in twentieths of a second, until the twin is as it's wanted.
pub fn Dive.wait_until(edit self, is_ready: fn(World) -> Bool, draws: Bool = false) {
  var ticks = 0
  while ticks == 0 or not is_ready(@twin) {
    for _ in 0..3 { @twin.step() }
    ticks += 1
    expect ticks < 5000
  }

  // Frames are slow too, so most of a long wait has few of them.
  seconds = (ticks - 1) / 20
  @tab.set_frame_rate(5)
  wait(1s * seconds)
  @tab.set_frame_rate(60)
  wait(50ms * (ticks - seconds * 20) - 20ms)
  @tab.set_gpu_drawing(draws)
  wait(20ms)
  @tab.set_gpu_drawing(false)
}

// Hurries a paused reef until the twin is as it's wanted.
pub fn Dive.hurry_until(edit self, is_ready: fn(World) -> Bool) {
  var seconds = 0
  while not is_ready(@twin) {
    @twin.run(1)
    seconds += 1
    expect seconds < 1000
  }

  hurry(@tab, seconds)
}

pub fn Dive.hurry(edit self, seconds: Int) {
  @twin.run(seconds)
  hurry(@tab, seconds)
}

// Draws the reef at the first moment when the twin is as it's wanted.
pub fn Dive.draw_when(edit self, is_ready: fn(World) -> Bool) { @wait_until(is_ready, draws: true) }

pub fn Dive.draw(edit self) { @draw_when(_ => true) }

pub fn Dive.color(self, at: Vec2) -> TestColor {
  @tab.color_at(css("canvas"), F64(at.x) * scale, F64(at.y) * scale)
}

// The colors at evenly spaced places along a line.
pub fn Dive.colors(self, from: Vec2, to: Vec2) -> List<TestColor> {
  List.filled_by(12, k => @color(from.mix(to, F32(k) / 11)))
}

pub fn Dive.point(edit self, at: Vec2) {
  @tab.point_at(css("canvas"), F64(at.x) * scale, F64(at.y) * scale)
  @hand.move(edit @twin, at / @twin.habitat.lagoon.size)
}

pub fn Dive.press(edit self, at: Vec2) {
  @point(at)
  @tab.pointer_down()
  @hand.press(edit @twin, at / @twin.habitat.lagoon.size)
}

pub fn Dive.release(edit self) {
  @tab.pointer_up()
  @hand.release(edit @twin)
}
