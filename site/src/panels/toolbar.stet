// The buttons along the bottom, their shortcuts, and a hint about what to do next.
import icons { Icon }
import widgets/shortcuts { Command }
import ../input/hand { Hand }
import ../life/world { World }
import ../reef
import ../rules/hunger
import ./guide { Guide }

pub type Order = plant | pause | hurry | explain | cancel

pub const commands: List<Command<Order>> = [
  Command { id: :plant, label: "Plant a station", keys: "n" },
  Command { id: :pause, label: "Pause", keys: "p" },
  Command { id: :hurry, label: "Fast forward", keys: "f" },
  Command { id: :explain, label: "Field guide", keys: "?" },
  Command { id: :cancel, label: "Put away a card or a new station", keys: "escape" },
]

var shows_guide = false

pub fn obey(order: Order) {
  match order {
    :plant => reef.toggle_seedling()
    :pause => reef.toggle_pace(:paused)
    :hurry => reef.toggle_pace(:fast)
    :explain => @shows_guide = true
    :cancel => reef.put_away()
  }
}

fn hint(world: World, hand: Hand, is_paused: Bool) -> Text {
  if hand.herded_shoal() is some(index) { return herding_hint(world, index) }

  match hand.grip {
    :seedling(keeper) => "Press on open sand to plant {keeper.title}. Residents can only reach a station near their home."
    :coral(_, _) => "An amber trail leads from a home that has no other cleaner in reach."
    :empty | :shoal(_) if is_paused => "The reef is paused."
    :empty | :shoal(_) if world.habitat.stations.open.is_empty() => {
      advice = if world.first_to_plant() is none { "" } else { " Plant a station." }
      "There's nowhere to be cleaned.{advice}"
    }
    :empty | :shoal(_) => "Drag through the water to herd a shoal. Drag a station to move it. Tap a fish or a station to meet it."
  }
}

fn herding_hint(world: World, index: Size) -> Text {
  party = world.shoals[index].species.party
  keeper = world.shoals[index].held_at(world.habitat)
    else return "Let go at a station, and the {party} will queue there."
  "Keep holding to let the {party} watch {keeper.title}. Let go, and the {party} will queue there."
}

// Why nobody can be planted, if that's so.
fn obstacle(world: World) -> Text? {
  if world.first_to_plant() is not none { return none }
  fullest = world.habitat.stations.idle_cleaners().max_by(keeper => world.belly(keeper))
    else return "Nobody can be planted, since every cleaner has a station."
  "Nobody can be planted until {fullest.title}, who is hungry, has foraged from {world.belly(fullest)} back to {hunger.enough}."
}

pub view Toolbar() {
  live reason = obstacle(reef.world)

  <footer class="toolbar">
    <div>
      if reef.uses_keys {
        <p class="hint">
          "The arrow keys move the ring. Enter presses there, or lets go."
          if reef.hand.grip is :seedling(_) { " Tab goes to the other cleaners." }
        </p>
      }
      <p class="hint">{hint(reef.world, reef.hand, reef.pace == :paused)}</p>
      if @reason is some(reason) { <p class="hint" id="obstacle">{reason}</p> }
    </div>
    <div class="glass row">
      <button
        class="primary"
        aria-pressed={reef.hand.grip is :seedling(_)}
        disabled={@reason is not none}
        aria-describedby={if @reason is none { none } else { "obstacle" }}
        on.click={obey(:plant)}
      >
        <Icon name={icons.sprout}/>"Plant a station"
      </button>
      <button
        class="ghost icon"
        aria-label="Pause"
        data-tip="Pause"
        data-tip-keys="P"
        aria-pressed={reef.pace == :paused}
        on.click={obey(:pause)}
      >
        <Icon name={icons.pause}/>
      </button>
      <button
        class="ghost icon"
        aria-label="Fast forward"
        data-tip="Fast forward"
        data-tip-keys="F"
        aria-pressed={reef.pace == :fast}
        on.click={obey(:hurry)}
      >
        <Icon name={icons.fast_forward}/>
      </button>
      <button
        class="ghost icon"
        aria-label="Field guide"
        data-tip="Field guide"
        data-tip-keys="?"
        on.click={obey(:explain)}
      >
        <Icon name={icons.book_open}/>
      </button>
    </div>
  </footer>
  if @shows_guide { <Guide on.close={@shows_guide = false}/> }
}
