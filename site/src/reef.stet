// The page's state: the world, the viewer's hand, and the task that keeps them on the screen.
import browser
import gpu
import graphics
import shading { Vec2 }
import widgets/toasts
import ./draw/scene
import ./input/hand { Hand }
import ./life/lagoon { steps_a_second }
import ./life/reports
import ./life/world { World }
import ./rules/cleaner { Cleaner }

const step_ms = 1000.0 / F64(steps_a_second)

pub table Pace | speed: F64 {
  paused       | 0.0
  normal       | 1.0
  fast         | 4.0
}

// This is the page's only way to make a World, and is only for the var below.
pub fn first_world() -> World { World.opening() }

pub var world = first_world()
pub var hand = Hand()

// Whether the keys have the hand, which then needs a ring to show where it is.
pub var uses_keys = false

pub var pace: Pace = if Window.matches_media("(prefers-reduced-motion: reduce)") {
  :paused
} else {
  :normal
}

pub live stations = reports.all(@world)
pub var has_gpu: Bool? = none
var screen: HTMLCanvasElement? = none

// ## Input

pub fn press(spot: Vec2) {
  @uses_keys = false
  @hand.press(edit @world, spot)
}

pub fn point(spot: Vec2) {
  @uses_keys = false
  @hand.move(edit @world, spot)
}

pub fn release() { @hand.release(edit @world) }

pub fn steer(way: Vec2) {
  @uses_keys = true
  @hand.steer(edit @world, way)
}

pub fn take_or_let_go() { @hand.take_or_let_go(edit @world) }

pub fn leave_water() {
  @uses_keys = false
  release()
}

// The water takes the focus, so that the keys can carry the seedling.
pub fn toggle_seedling() {
  @hand.toggle_seedling(@world)
  if @hand.grip is :seedling(_) { Window.focus("water") }
}

// The water takes the focus back, so that the next key moves or plants the seedling.
pub fn pick(keeper: Cleaner) {
  @hand.pick(@world, keeper)
  Window.focus("water")
}

pub fn meet(keeper: Cleaner) { @hand.subject = :cleaner(keeper) }

pub fn close_card() { @hand.subject = none }

pub fn call_shoal(keeper: Cleaner) { @world.call_shoal(keeper) }

pub fn close_station(keeper: Cleaner) {
  @world.close_station(keeper)
  close_card()
}

pub fn put_away() {
  if @hand.grip is :seedling(_) { toggle_seedling() } else { close_card() }
}

pub fn toggle_pace(chosen: Pace) {
  @pace = if @pace == chosen { :normal } else { chosen }
}

// ## Frames

pub fn show_on(canvas: HTMLCanvasElement) { @screen = canvas }

// A browser may take its GPU away, as after a long sleep. The world waits, and loses nothing.
task find_gpu {
  loop {
    @has_gpu = await gpu.start()
    if @has_gpu == true {
      await gpu.lost()
      @has_gpu = none
    }

    await sleep(2s)
  }
}

task play {
  run while @has_gpu == true and @screen is some(canvas)

  var last_frame = await Window.next_frame(), unspent_ms = step_ms / 4.0
  loop {
    now = await Window.next_frame()

    // Steps are all the same length. A hidden tab gets no frames, so the gap is limited.
    unspent_ms += min(now - last_frame, 250.0) * @pace.speed
    last_frame = now
    graphics.resize_to_display(canvas, most_pixels: 3_000_000)
    @world.resize(F32(max(canvas.width, 1)) / F32(max(canvas.height, 1)))
    while unspent_ms >= step_ms {
      @world.step()
      unspent_ms -= step_ms
    }

    if @world.news.take() is some(walkout) { toasts.show(walkout.headline()) }
    for keeper in replace(edit @world.quitters, []) {
      @hand.lose_station(keeper)

      // Later toasts push out the earlier ones, but never a warning.
      toasts.show("{keeper.title} went hungry, and gave up its station.", kind: :warning)
    }

    scene.draw(@world, @hand.handiwork(@world.habitat), canvas)
  }
}
