import test_tabs { css, open_tab }
import ./looking { open_phone }

with test_tabs

test "a browser with no GPU is told what's missing" {
  tab = open_tab("/")
  expect tab.is_visible("This page needs a browser that has WebGPU.")
}

test "on a phone the panels fit" {
  set_time_limit(15m)
  tab = open_phone(390, 800, is_still: false)
  boxes = tab.bounding_boxes(css(".glass"))
  expect boxes.size == 5
  for index, box in boxes {
    expect box.x >= 0.0 and box.x + box.width <= 390.0 and box.y + box.height <= 800.0
    expect not boxes[..index].any(other => other.overlaps(box))
  }
}
