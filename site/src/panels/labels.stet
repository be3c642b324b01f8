// The label that floats over each station.
import ../draw/tints
import ../life/reports { Report }
import ../reef
import ../rules/cleaner { Cleaner }
import ../rules/hunger { Belly }

pub view Labels() {
  for report in reef.stations {
    <button
      class="plain glass label"
      class.inert={reef.hand.grip != :empty}
      style.--x="{F64(report.spot.x) * 100.0}vw"
      style.--y="{F64(report.spot.y) * 100.0}dvh"
      aria-pressed={reef.hand.subject == :cleaner(report.keeper)}
      on.click={reef.meet(report.keeper)}
    >
      <span>
        <Name keeper={report.keeper}/> " " <small>{report.market.title}</small>
        <Hunger belly={report.belly}/>
      </span>
      <span class="audience">{audience(report)}</span>
      <Gauge belly={report.belly} role="img" aria-label="Belly {report.belly}"/>
    </button>
  }
}

// The viewer is told that the whole audience is "watching", and not just the held fish.
fn audience(report: Report) -> Text {
  if report.has_client {
    "{report.spectators} watching · {report.risk()}% bite risk"
  } else {
    "No client"
  }
}

// A cleaner's name, in its color.
pub view Name(keeper: Cleaner) {
  (red, green, blue) = tints.for_css(tints.of_cleaner(keeper))

  <b style.color="rgb({red} {green} {blue})">{keeper.title}</b>
}

pub view Hunger(belly: Belly) {
  if hunger.is_hungry(belly) { " " <strong class="hungry">"Hungry"</strong> }
}

// A gauge with its figure beside it.
pub view Fullness(belly: Belly) {
  <span class="fullness">
    <span>"Belly {belly}"</span><Gauge belly={belly} aria-hidden="true"/>
  </span>
}

view Gauge(belly: Belly, ...span) {
  <span class="track gauge" class.low={hunger.is_hungry(belly)} ...>
    <span style.width="{belly}%"></span>
  </span>
}
