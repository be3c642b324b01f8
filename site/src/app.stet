// The page: the reef's canvas, and the panels that lie over it.
import browser
import shading { Vec2, vec2 }
import widgets/shortcuts
import widgets/toasts { ToastList }
import widgets/tooltips { Tooltips }
import ./life/world { World }
import ./panels/cards { SubjectCard }
import ./panels/field_notes { FieldNotes }
import ./panels/labels { Labels }
import ./panels/offer { Offer }
import ./panels/toolbar { Toolbar }
import ./reef

// The World's claims would mean little if a handler or a task could make a new one.
claim never uses World.new except [reef.first_world]

view Page() {
  var listener = shortcuts.Listener()

  fn take_shortcut(event: KeyEvent) {
    order = @listener.press(event, toolbar.commands) else return

    // Most orders turn something on or off, so a key that's held would make it flicker.
    if not event.repeat { toolbar.obey(order) }
  }

  <main class="dark" on.keydown={take_shortcut(event)}>
    <Water/>
    <header class="masthead">
      <h1>"The Reef's Cleaning Stations"</h1>
      <p>
        "Cleaners eat parasites, but would rather steal a bite of slime. They dare less when others are watching."
      </p>
    </header>
    if reef.has_gpu == false {
      <p class="alert no-gpu">"This page needs a browser that has WebGPU."</p>
    } else {
      // The offer comes first, so that Tab goes straight to it from the water.
      if reef.hand.seedling() is some(picked) { <Offer picked={picked}/> }
      <Labels/>
      if reef.hand.seedling() is none {
        if reef.hand.subject is some(subject) {
          <SubjectCard subject={subject}/>
        } else {
          <FieldNotes/>
        }
      }
      <Toolbar/>
    }
    <ToastList/>
    <Tooltips/>
  </main>
}

view Water() {
  // There's only one hand, so other fingers are ignored while this one is down.
  var finger: Int? = none

  fn is_in_charge(event: PointerEvent) -> Bool { @finger is none or @finger == event.id }

  fn press(event: PointerEvent) {
    if event.button != 0 or not is_in_charge(event) { return }
    @finger = event.id
    reef.press(spot_of(event))
  }

  fn lift(event: PointerEvent) {
    if not is_in_charge(event) { return }
    @finger = none
    reef.release()
  }

  fn take_key(event: KeyEvent) {
    if @finger is not none or event.ctrl or event.alt or event.meta { return }
    match event.key {
      "ArrowLeft" => reef.steer(vec2(-1, 0))
      "ArrowRight" => reef.steer(vec2(1, 0))
      "ArrowUp" => reef.steer(vec2(0, -1))
      "ArrowDown" => reef.steer(vec2(0, 1))
      "Enter" | " " => if not event.repeat { reef.take_or_let_go() }
      "Escape" => reef.release()
      else => {}
    }
  }

  // The key that brings the focus here, such as Tab, is only heard as it comes up.
  fn show_ring() {
    if @finger is none { reef.steer(Vec2.zero()) }
  }

  <canvas
    id="water"
    role="application"
    tabindex="0"
    aria-label="A coral lagoon, where fish queue at the stations of cleaner wrasses."
    class.pointing={reef.hand.is_over_subject(reef.world.habitat)}
    class.holding={reef.hand.grip != :empty}
    on.mount={reef.show_on(element)}
    on.pointerdown={press(event)}
    on.pointermove={if is_in_charge(event) { reef.point(spot_of(event)) }}
    on.pointerup={lift(event)}
    on.pointercancel={lift(event)}
    // Otherwise a tap ends in a click on whatever it has just opened, such as "Close station".
    on.touchend.prevent={}
    on.keydown={take_key(event)}
    on.keyup={show_ring()}
    on.blur={reef.leave_water()}
  ></canvas>
  if reef.uses_keys and reef.hand.spot is some(spot) {
    <div
      class="ring"
      class.pointing={reef.hand.is_over_subject(reef.world.habitat)}
      style.left="{F64(spot.x) * 100.0}%"
      style.top="{F64(spot.y) * 100.0}%"
    ></div>
  }
}

fn spot_of(event: PointerEvent) -> Vec2 {
  vec2(F32(event.x / max(event.width, 1.0)), F32(event.y / max(event.height, 1.0)))
}
