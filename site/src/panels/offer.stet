// The panel that offers each cleaner that has no station, while the viewer holds a seedling.
import ../reef
import ../rules/cleaner { Cleaner }
import ./labels { Fullness, Hunger, Name }

pub view Offer(picked: Cleaner) {
  <div class="glass panel offer" role="group" aria-labelledby="offer-title">
    <h2 id="offer-title">"Whom to plant"</h2>
    <div class="choices">
      for keeper in reef.world.habitat.stations.idle_cleaners() {
        belly = reef.world.belly(keeper)
        <button
          class="plain"
          aria-pressed={keeper == picked}
          disabled={not reef.world.can_plant(keeper)}
          on.click={reef.pick(keeper)}
        >
          <span><Name keeper={keeper}/><Hunger belly={belly}/></span>
          " "
          <small>{keeper.character}</small>
          " "
          <Fullness belly={belly}/>
        </button>
      }
    </div>
  </div>
}
