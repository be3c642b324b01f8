// The panel that shows how service has differed with the audience, and with the client.
import ../life/notes { Audience }
import ../reef
import ../rules/temptation { Freedom, Percent }

table audience_title(audience: Audience) -> Str {
  :nobody => "Nobody watching"
  :few    => "1 to 3 watching"
  :crowd  => "4 or more watching"
}

table client_title(freedom: Freedom) -> Str {
  :captive   => "Residents, no choice"
  :choosy    => "Residents, a choice"
  :traveling => "Travelers"
}

pub view FieldNotes() {
  <details class="glass panel notes" open>
    <summary>"How many recent mouthfuls were bites"</summary>
    <div class="comparisons">
      <ul class="bars">
        for audience in Audience.all {
          <Rate
            title={audience_title(audience)}
            rate={reef.world.notes.bite_rate_before(audience)}
          />
        }
      </ul>
      <ul class="bars">
        for freedom in Freedom.all {
          <Rate title={client_title(freedom)} rate={reef.world.notes.bite_rate_for(freedom)}/>
        }
      </ul>
    </div>
  </details>
}

// Half of all mouthfuls is a very high rate, so that fills the bar.
view Rate(title: Str, rate: Percent?) {
  <li>
    <span>{title}</span>
    <span class="track"><span style.width="{min((rate else 0) * 2, 100)}%"></span></span>
    <span class="figure">
      if rate is some(percent) { "{percent}%" } else { "–" }
    </span>
  </li>
}
