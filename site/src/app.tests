import shading { vec2 }
import test_tabs { open_tab }
import ./life/home
import ./life/lagoon { Lagoon }
import ./looking { color, develop, open_reef }

with test_tabs

// Where the first stations stand.
const nip = vec2(42.2, 70.4)
const ziggy = vec2(139, 78.1)

// From a station's foot to the top of its coral.
const to_top_plate = vec2(0, -9.2)

test "a browser with no GPU is told what's missing" {
  tab = open_tab("/")
  expect tab.is_visible("This page needs a browser that has WebGPU.")
}

test "the first picture has water, sand, homes, and stations in their cleaners' colors" {
  set_time_limit(2m)
  tab = open_reef()
  develop(tab)
  (water, sand) = (color(tab, vec2(60, 18)), color(tab, vec2(88, 94)))
  expect water.b > water.g + 20 and water.g > water.r + 40
  expect (sand.b - sand.g).abs() < 20 and sand.g > sand.r + 40

  (pink, gold) = (color(tab, nip + to_top_plate), color(tab, ziggy + to_top_plate))
  expect pink.r > pink.b + 30 and pink.b > pink.g
  expect gold.r > gold.g and gold.g > gold.b + 40

  // A home's rock is much less green than the sand that it hides.
  for patch in home.all {
    rock = color(tab, Lagoon().place(patch.spot) - vec2(0, 1))
    expect rock.g < rock.r + 50
  }
}
