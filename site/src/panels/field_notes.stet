// The panel that shows how service has differed with the audience, and with the client.
import ../life/notes { Audience, Rate }
import ../reef
import ../rules/temptation { Freedom }

table audience_title(audience: Audience) -> Str {
  :nobody => "Nobody watching"
  :few    => "1 to 3 watching"
  :crowd  => "4 or more watching"
}

table client_title(freedom: Freedom) -> Str {
  :captive   => "Residents, no choice"
  :choosy    => "Residents, a choice"
  :traveling => "Travelers"
}

pub view FieldNotes() {
  <details class="glass panel notes" open>
    <summary>"How many recent mouthfuls were bites"</summary>
    <small>"Counting all the cleaners together"</small>
    <div class="comparisons">
      <ul class="bars">
        for audience in Audience.all {
          <Row title={audience_title(audience)} rate={reef.world.notes.bite_rate_before(audience)}/>
        }
      </ul>
      <ul class="bars">
        for freedom in Freedom.all {
          <Row title={client_title(freedom)} rate={reef.world.notes.bite_rate_for(freedom)}/>
        }
      </ul>
    </div>
  </details>
}

view Row(title: Str, rate: Rate) {
  <li>
    <span>{title}</span>
    match rate {
      :unseen => {
        <span class="track"></span>
        <span class="figure">"–"</span>
      }
      :too_few => <span class="figure too-few">"too few"</span>
      :bites(percent) => {
        // Half of all mouthfuls is a very high rate, so that fills the bar.
        <span class="track"><span style.width="{min(percent * 2, 100)}%"></span></span>
        <span class="figure">"{percent}%"</span>
      }
    }
  </li>
}
