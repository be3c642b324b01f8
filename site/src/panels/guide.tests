import shading { Vec2, direction, vec2 }
import test_tabs { css }
import ../input/hand { Hand }
import ../life/home
import ../life/world { World }
import ../looking { Dive }
import ../rules/cleaner { Cleaner }

test "the experiment names the sand where Fang usually fails, and promises nothing" with test_tabs {
  set_time_limit(8m)
  tab = Dive(is_still: true).tab
  tab.press("?")
  experiment = tab.texts(css(".guide p"))
      .first_where(text => text.starts_with("Does cheating pay?"))
    else panic("the guide has an experiment")
  for words in [
    "halfway between Pearl and the groupers' home",
    "Fang usually gives up",
    "Moss sometimes does",
    "the spot and luck matter",
  ] {
    expect experiment.contains(words)
  }
}

// Where the experiment sends the viewer.
fn advised_spot(reef: World) -> Vec2 {
  pearl = reef.habitat.stations.of(:pearl) else panic("Pearl has a station")
  groupers = home.all.first_where(patch => patch.species == :grouper) else panic("they have a home")
  pearl.spot.mix(groupers.spot, 0.5)
}

// Whether a cleaner that's planted by a press at this spot gives up within half an hour.
fn gives_up(take reef: World, keeper: Cleaner, spot: Vec2) -> Bool {
  var hand = Hand()
  hand.toggle_seedling(reef)
  hand.pick(reef, keeper)
  hand.press(edit reef, spot)
  expect reef.habitat.stations.has(keeper)
  for _ in 0..30 {
    reef.run(60)
    if reef.quitters.has(keeper) { return true }
  }

  false
}

test "planted where the guide says, at many moments and with a rough aim, Fang mostly gives up and Moss mostly stays" {
  set_time_limit(8m)
  keeper = each(Cleaner.fang, Cleaner.moss)
  var reef = World.opening(), quits = 0
  for nth in 0..16 {
    miss = direction(F32(nth) * 2.4) * F32(nth % 4) / reef.habitat.lagoon.size
    if gives_up(reef, keeper, advised_spot(reef) + miss) { quits += 1 }
    reef.run(37)
  }

  expect if keeper == :fang { quits > 8 } else { quits < 8 }
}
