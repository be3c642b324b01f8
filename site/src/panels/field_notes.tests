import test_tabs { css, wait }
import ../looking { Dive, hurry, open_desk }

with test_tabs

// Luck: a shoal soon walks out, and by then every row has a figure.
test "the field notes show the world's bite rates, and a walkout makes the news" {
  set_time_limit(8m)
  var dive = Dive()
  expect dive.tab.count(css(".toast")) == 0
  dive.wait_until(world => world.news is not none)
  dive.wait_until(_ => true)

  walkout = dive.twin.news else panic("a shoal has walked out")
  expect dive.tab.has_text(
    css(".toast"),
    "The {walkout.species.party} walked out on {walkout.biter.title}",
  )

  notes = dive.twin.notes
  rates = Audience.all.map(audience => notes.bite_rate_before(audience))
    + Freedom.all.map(freedom => notes.bite_rate_for(freedom))
  expect dive.tab.texts(css(".notes .figure")) == rates.map(rate => if rate is :bites(percent) {
    "{percent}%"
  } else {
    panic("every row has a figure by now")
  })

  expect dive.tab.texts(css(".notes li > :first-child")) == [
    "Nobody watching",
    "1 to 3 watching",
    "4 or more watching",
    "Residents, no choice",
    "Residents, a choice",
    "Travelers",
  ]
}

// Luck: these figures are the opening's, and those of 383 seconds later without Ziggy.
test "a row that stands for only four mouthfuls says that they're too few, and has no bar" {
  set_time_limit(8m)
  tab = open_desk()
  expect tab.texts(css(".notes .figure")) == ["15%", "6%", "4%", "12%", "3%", "2%"]

  tab.click(css(".label b", text: "Ziggy"))
  tab.click("Close station")
  hurry(tab, 383)
  expect tab.texts(css(".notes .figure")) == ["too few", "19%", "2%", "8%", "–", "0%"]
  expect tab.count(css(".notes .track")) == 5
  expect tab.count(css(".notes ul:first-child li:first-child .track")) == 0
  expect tab.has_text(css(".notes"), "all the cleaners together")

  // On a phone, every row is one line high, and would have room for "too few" beside its title.
  tab.resize(390, 844)
  wait(300ms)
  words = tab.bounding_box(css(".too-few"))
  titles = tab.bounding_boxes(css(".notes li > :first-child"))
  for index, row in tab.bounding_boxes(css(".notes li")) {
    expect row.height < 20.0 and titles[index].width + 6.0 + words.width <= row.width
  }
}
