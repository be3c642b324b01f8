import test_tabs { css }
import ../looking { Dive }

test "the experiment names the sand where Fang usually fails, and promises nothing" with test_tabs {
  set_time_limit(8m)
  tab = Dive(is_still: true).tab
  tab.press("?")
  experiment = tab.texts(css(".guide p"))
      .first_where(text => text.starts_with("Does cheating pay?"))
    else panic("the guide has an experiment")
  for words in [
    "halfway between Pearl and the groupers' home",
    "Fang usually gives up",
    "Moss sometimes does",
    "the spot and luck matter",
  ] {
    expect experiment.contains(words)
  }
}
