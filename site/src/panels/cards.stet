// The card about the cleaner or the fish that the viewer has picked out.
import icons { Icon }
import ../draw/tints
import ../input/picking { Subject }
import ../life/reports { Report }
import ../life/world { World }
import ../reef
import ../rules/cleaner { Cleaner }
import ../rules/ledger { ClientId }
import ../rules/memory { Memory }
import ../rules/temptation { Freedom }
import ./labels { Fullness, Hunger, Name }
import ./record_chart { RecordChart }

const largest_audience_charted = 8

pub view SubjectCard(subject: Subject) {
  match subject {
    :cleaner(keeper) => <CleanerCard keeper={keeper}/>
    :fish(id) => <FishCard id={id}/>
  }
}

view Card(is_on_left: Bool = false, children: view()) {
  <aside class="glass panel subject" class.on-left={is_on_left}>
    <button class="ghost icon small put-away" aria-label="Put away" on.click={reef.close_card()}>
      <Icon name={icons.x}/>
    </button>
    children()
  </aside>
}

// ## A cleaner

table victim(freedom: Freedom) -> Str {
  :captive   => "a resident with no choice"
  :choosy    => "a resident with a choice"
  :traveling => "a traveler"
}

table mood(wariness: Int) -> Str {
  0..=9   => "at ease"
  10..=49 => "a little wary"
  else    => "shaken by walkouts"
}

view CleanerCard(keeper: Cleaner) {
  live worker = reef.world.wrasse(keeper)
  live meals = reef.world.habitat.ledger.meals_of(keeper)
  live bites = reef.world.habitat.ledger.bites_of(keeper)
  live station = reef.stations.first_where(report => report.keeper == keeper)

  // The card keeps to the far side from its station, and stays there if that's given up.
  live spot = if @station is some(report) { report.spot } else { @worker.abandoned }

  <Card is_on_left={@spot is some(spot) and spot.x > 0.5}>
    <header>
      <h2><Name keeper={keeper}/></h2>
      <Hunger belly={@worker.belly}/>
      <Fullness belly={@worker.belly}/>
    </header>
    // The name and the buttons stay in view while the rest scrolls.
    <div class="scrolling">
      if @worker.abandoned is not none {
        <p class="gave-up">"It went hungry, and gave up its station."</p>
      }
      <p>"{keeper.character}, and {mood(@worker.wariness)}"</p>
      <p class="diet">
        "{@meals.with_noun("meal", "meals")} earned, {@bites.with_noun("bite", "bites")} stolen"
      </p>
      <RecordChart columns={reef.world.record(keeper)}/>
      if @station is some(report) {
        <h3>"Chance of biting {victim(report.temptation.freedom)}, by how many are watching"</h3>
        <RiskChart report={report}/>
      }
    </div>
    if @station is not none {
      <div class="row">
        <button class="small" on.click={reef.call_shoal(keeper)}>"Call a shoal"</button>
        <button class="small" on.click={reef.close_station(keeper)}>"Close station"</button>
      </div>
    }
  </Card>
}

view RiskChart(report: Report) {
  <ol class="risks">
    for spectators in 0..=largest_audience_charted {
      risk = report.temptation.bite_chance(spectators)
      <li class.now={report.has_client and spectators == report.spectators}>
        <span class="risk">"{risk}%"</span>
        <span class="column" style.height="{risk * 52 / report.keeper.greed + 1}px"></span>
        <span class="watchers">"{spectators}"</span>
      </li>
    }
  </ol>
}

// ## A fish

fn situation(world: World, id: ClientId) -> Text {
  resident = world.resident(id) else return "A traveler, free to go anywhere"
  match world.habitat.stations.within_reach(resident.home) {
    [] => "A resident with no cleaner in reach"
    [only] => "A resident that can only reach {only.keeper.title}"
    choices => "A resident with a choice of {choices.size} cleaners"
  }
}

view FishCard(id: ClientId) {
  live client = reef.world.habitat.ledger.clients[id]

  <Card>
    <h2>{reef.world.habitat.fish[id].species.title}</h2>
    <p>{situation(reef.world, id)}</p>
    <p class="diet">{@client.parasites.with_noun("parasite", "parasites")}</p>
    if not reef.stations.is_empty() {
      <h3>"Its trust in each cleaner, and the bites that it knows of"</h3>
    }
    <ul class="bars">
      for report in reef.stations {
        <Opinion keeper={report.keeper} memory={@client.memory(report.keeper)}/>
      }
    </ul>
  </Card>
}

view Opinion(keeper: Cleaner, memory: Memory) {
  (red, green, blue) = tints.for_css(tints.of_opinion(memory.opinion))

  <li>
    <span>
      <Name keeper={keeper}/> " " <small>"felt {memory.bites_felt}, saw {memory.bites_seen}"</small>
    </span>
    <span class="track">
      <span
        style.width="{memory.opinion}%"
        style.background-color="rgb({red} {green} {blue})"
      ></span>
    </span>
    <span class="figure">"{memory.opinion}"</span>
  </li>
}
