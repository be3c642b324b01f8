import shading { vec2 }
import test_tabs { BrowserTab, css }
import ../looking { Dive }
import ../rules/cleaner { Cleaner }

with test_tabs

// How tall each of a kind of bar is, if its row holds `most`.
fn bars(tab: BrowserTab, row: Str, bar: Str, most: F64) -> List<Int> {
  room = tab.bounding_boxes(css(".record .{row}"))[0].height
  tab.bounding_boxes(css(".record .{bar}"))
    .map(box => (box.height / room * most).round().to_int_clamped(0, 100))
}

fn figures(tab: BrowserTab, nth: Int) -> List<Text> {
  tab.texts(css(".figures td:nth-child({nth})"))
}

// The opening is just into its fifth column, and 49 seconds more take it into the sixth.
test "a card charts each half minute, and gives the same figures as text" {
  set_time_limit(8m)
  var dive = Dive(is_still: true)
  tab = dive.tab
  tab.click("Plant a station")
  dive.hand.toggle_seedling(dive.twin)
  dive.press(vec2(35, 98))
  dive.release()
  dive.hurry(49)
  tab.click("Show the figures")

  for (keeper, earlier, market) in [
    (Cleaner.moss, "none", "No station"),
    (Cleaner.nip, "monopoly", "Monopoly"),
  ] {
    tab.click(css(".label b", text: keeper.title))
    columns = dive.twin.record(keeper)
    expect bars(tab, "mouthfuls", "meals", 50.0) == columns.map(column => column.meals)
    expect bars(tab, "mouthfuls", "bites", 50.0) == columns.map(column => column.bites)
    expect bars(tab, "level", "belly", 100.0) == columns.map(column => Int(column.belly))
    expect tab.count(css(".record > .market-{earlier}:nth-child(-n + 4)")) == 4
    expect tab.count(css(".record > .market-competition:nth-child(n + 5)")) == 2

    expect figures(tab, 1) == ["0:00", "0:30", "1:00", "1:30", "2:00", "2:30"]
    expect figures(tab, 2) == columns.map(column => "{column.meals}")
    expect figures(tab, 3) == columns.map(column => "{column.bites}")
    expect figures(tab, 4) == columns.map(column => "{column.belly}")
    expect figures(tab, 5) == [market, market, market, market, "Competition", "Competition"]

    (meals, bites) = (columns.sum(column => column.meals), columns.sum(column => column.bites))
    expect tab.texts(css(".diet"))
      == ["{meals} meals earned, {bites.with_noun("bite", "bites")} stolen"]
    expect tab.texts(css(".subject .fullness")) == ["Belly {dive.twin.belly(keeper)}"]
  }
}
