import shading { vec2 }
import test_tabs { css }
import ../looking { Dive }

with test_tabs

test "each label has a gauge that's as full as its cleaner's belly" {
  set_time_limit(8m)
  var dive = Dive(is_still: true)
  dive.tab.click("Plant a station")
  dive.press(vec2(56, 43))
  dive.release()

  tracks = dive.tab.bounding_boxes(css(".label .gauge"))
  fills = dive.tab.bounding_boxes(css(".label .gauge span"))
  for index, belly in [100, 100, 100, 50] {
    expect (fills[index].width / tracks[index].width * 100.0 - F64(belly)).abs() < 0.5
    expect dive.tab.attribute(css(".label:nth-of-type({index + 1}) .gauge"), "aria-label")
      == "Belly {belly}"
  }
}
