import test_tabs { css, open_blank_tab, open_tab, wait }

with test_tabs

test "a browser with no GPU is told what's missing" {
  tab = open_tab("/")
  expect tab.is_visible("This page needs a browser that has WebGPU.")
}

test "there's blue water above, and turquoise sand below" {
  tab = open_blank_tab()
  tab.add_gpu()
  tab.resize(880, 550)
  tab.visit("/")
  wait(50ms)
  (water, sand) =
    (tab.color_at(css("canvas"), 300.0, 90.0), tab.color_at(css("canvas"), 440.0, 470.0))
  expect water.b > water.g + 20 and water.g > water.r + 40
  expect (sand.b - sand.g).abs() < 20 and sand.g > sand.r + 40
}
