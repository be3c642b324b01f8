import shading { Vec2, direction }
import test_tabs { css, role }
import ../input/hand { Hand }
import ../life/home
import ../life/world { World }
import ../looking { open_desk, open_phone }
import ../rules/cleaner { Cleaner }

test "a key opens the field guide, and its button closes it" with test_tabs {
  set_time_limit(8m)
  tab = open_desk(is_still: false)
  tab.press("?")
  expect tab.has_text(role(:dialog), "A red ring is a stolen bite.")
  expect tab.has_text(role(:dialog), "Does cheating pay? Plant Fang")
  expect tab.has_text(role(:dialog), "Holding a shoal at a station lets it watch")
  tab.click("Back to the reef")
  expect tab.count(role(:dialog)) == 0
}

test "the field guide opens at its beginning, in a window that's too short for it" with test_tabs {
  set_time_limit(8m)
  tab = open_phone(375, 600)
  tab.click("Field guide")
  expect tab.bounding_box(css(".guide h2")).y > tab.bounding_box(role(:dialog)).y
}

test "the experiment names the sand where Fang usually fails, and promises nothing" with test_tabs {
  set_time_limit(8m)
  tab = open_desk()
  tab.press("?")
  experiment = tab.texts(css(".guide p"))
      .first_where(text => text.starts_with("Does cheating pay?"))
    else panic("the guide has an experiment")
  for words in [
    "halfway between Pearl and the groupers' home",
    "Fang usually gives up",
    "Moss sometimes does",
    "the spot and luck matter",
  ] {
    expect experiment.contains(words)
  }
}

// Where the experiment sends the viewer.
fn advised_spot(world: World) -> Vec2 {
  pearl = world.habitat.stations.of(:pearl) else panic("Pearl has a station")
  groupers = home.all.first_where(patch => patch.species == :grouper) else panic("they have a home")
  pearl.spot.mix(groupers.spot, 0.5)
}

// Whether a cleaner that's planted by a press at this spot gives up within half an hour.
fn gives_up(take world: World, keeper: Cleaner, spot: Vec2) -> Bool {
  var hand = Hand()
  hand.toggle_seedling(world)
  hand.pick(world, keeper)
  hand.press(edit world, spot)
  expect world.habitat.stations.has(keeper)
  for _ in 0..30 {
    world.run(60)
    if world.quitters.has(keeper) { return true }
  }

  false
}

// Luck: these 16 moments after the opening are a fair sample.
test "planted where the guide says, at many moments and with a rough aim, Fang mostly gives up and Moss mostly stays" {
  set_time_limit(8m)
  keeper = each(Cleaner.fang, Cleaner.moss)
  var world = World.opening(), quits = 0
  for nth in 0..16 {
    miss = direction(F32(nth) * 2.4) * F32(nth % 4) / world.habitat.lagoon.size
    if gives_up(world, keeper, advised_spot(world) + miss) { quits += 1 }
    world.run(37)
  }

  expect if keeper == :fang { quits > 8 } else { quits < 8 }
}
