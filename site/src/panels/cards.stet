// The card about the cleaner or the fish that the viewer has picked out.
import icons { Icon }
import ../draw/tints
import ../life/hand { Subject }
import ../life/reports { Report }
import ../life/world { World }
import ../reef
import ../rules/cleaner { Cleaner }
import ../rules/ledger { ClientId }
import ../rules/memory { Memory }
import ../rules/temptation { Freedom }
import ./labels { Name }

const largest_audience_charted = 8

pub view SubjectCard(subject: Subject) {
  match subject {
    :cleaner(keeper) => {
      if reef.stations.first_where(report => report.keeper == keeper) is some(report) {
        <CleanerCard report={report}/>
      }
    }
    :fish(id) => <FishCard id={id}/>
  }
}

view Card(children: view()) {
  <aside class="glass panel subject">
    <button class="ghost icon small put-away" aria-label="Put away" on.click={reef.close_card()}>
      <Icon name={icons.x}/>
    </button>
    children()
  </aside>
}

// ## A cleaner

table victim(freedom: Freedom) -> Str {
  :captive   => "a resident with no choice"
  :choosy    => "a resident with a choice"
  :traveling => "a traveler"
}

table mood(wariness: Int) -> Str {
  0..=9   => "at ease"
  10..=49 => "a little wary"
  else    => "shaken by walkouts"
}

view CleanerCard(report: Report) {
  <Card>
    <h2><Name keeper={report.keeper}/></h2>
    <p>"{report.keeper.character}, and {mood(report.temptation.wariness)}"</p>
    <p class="diet">
      "{report.meals.with_noun("meal", "meals")} earned, {report.bites.with_noun("bite", "bites")} stolen"
    </p>
    <h3>"Chance of biting {victim(report.temptation.freedom)}, by how many are watching"</h3>
    <RiskChart report={report}/>
    <div class="row">
      <button class="small" on.click={reef.call_shoal(report.keeper)}>"Call a shoal"</button>
      <button class="small" on.click={reef.close_station(report.keeper)}>"Close station"</button>
    </div>
  </Card>
}

view RiskChart(report: Report) {
  <ol class="risks">
    for spectators in 0..=largest_audience_charted {
      risk = report.temptation.bite_chance(spectators)
      <li class.now={report.has_client and spectators == report.spectators}>
        <span class="risk">"{risk}%"</span>
        <span class="column" style.height="{risk * 52 / report.keeper.greed + 1}px"></span>
        <span class="watchers">"{spectators}"</span>
      </li>
    }
  </ol>
}

// ## A fish

fn situation(world: World, id: ClientId) -> Text {
  resident = world.resident(id) else return "A traveler, free to go anywhere"
  match world.habitat.stations.within_reach(resident.home) {
    [] => "A resident with no cleaner in reach"
    [only] => "A resident that can only reach {only.keeper.title}"
    choices => "A resident with a choice of {choices.size} cleaners"
  }
}

view FishCard(id: ClientId) {
  live client = reef.world.habitat.ledger.clients[id]

  <Card>
    <h2>{reef.world.habitat.fish[id].species.title}</h2>
    <p>{situation(reef.world, id)}</p>
    <p class="diet">{@client.parasites.with_noun("parasite", "parasites")}</p>
    if not reef.stations.is_empty() {
      <h3>"Its trust in each cleaner, and the bites that it knows of"</h3>
    }
    <ul class="bars">
      for report in reef.stations {
        <Opinion keeper={report.keeper} memory={@client.memory(report.keeper)}/>
      }
    </ul>
  </Card>
}

view Opinion(keeper: Cleaner, memory: Memory) {
  (red, green, blue) = tints.for_css(tints.of_opinion(memory.opinion))

  <li>
    <span>
      <Name keeper={keeper}/> " " <small>"felt {memory.bites_felt}, saw {memory.bites_seen}"</small>
    </span>
    <span class="track">
      <span
        style.width="{memory.opinion}%"
        style.background-color="rgb({red} {green} {blue})"
      ></span>
    </span>
    <span class="figure">"{memory.opinion}"</span>
  </li>
}
