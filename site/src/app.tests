import shading { vec2 }
import test_tabs { TestColor, open_tab }
import ./life/home
import ./life/lagoon { Lagoon }
import ./life/species { Species }
import ./looking { Dive }

with test_tabs

// Where the first stations stand.
const nip = vec2(42.2, 70.4)
const ziggy = vec2(139, 78.1)

// From a station's foot to the top of its coral.
const to_top_plate = vec2(0, -9.2)

test "a browser with no GPU is told what's missing" {
  tab = open_tab("/")
  expect tab.is_visible("This page needs a browser that has WebGPU.")
}

test "the first picture has water, sand, homes, and stations in their cleaners' colors" {
  set_time_limit(2m)
  var dive = Dive()
  dive.develop()
  (water, sand) = (dive.color(vec2(60, 18)), dive.color(vec2(88, 94)))
  expect water.b > water.g + 20 and water.g > water.r + 40
  expect (sand.b - sand.g).abs() < 20 and sand.g > sand.r + 40

  (pink, gold) = (dive.color(nip + to_top_plate), dive.color(ziggy + to_top_plate))
  expect pink.r > pink.b + 30 and pink.b > pink.g
  expect gold.r > gold.g and gold.g > gold.b + 40

  // A home's rock is much less green than the sand that it hides.
  for patch in home.all {
    rock = dive.color(Lagoon().place(patch.spot) - vec2(0, 1))
    expect rock.g < rock.r + 50
  }
}

// A fish of this kind that's side on, and that no other is in front of.
fn in_plain_view(dive: Dive, species: Species) -> Int {
  school = dive.twin.habitat.fish
  school.find_where(one => {
    neighbors = school.count(other => (other.body.at - one.body.at).length() < 4.5)
    one.species == species and one.body.facing.abs() > 0.95 and one.jolt == 0 and neighbors == 1
  }) else panic("no {species.name} is in plain view")
}

// The color of a fish's flank, behind where its parasites cling.
fn flank(dive: Dive, species: Species) -> TestColor {
  one = dive.twin.habitat.fish[in_plain_view(dive, species)]
  dive.color(one.body.at - one.body.forward() * (one.species.length * 0.21))
}

test "fish are drawn where they swim, with a speck for each parasite" {
  set_time_limit(2m)
  var dive = Dive()
  dive.develop()
  (yellow, pink) = (flank(dive, :yellow_tang), flank(dive, :anthias))
  expect yellow.r > 180 and yellow.g > 160 and yellow.b < 130
  expect pink.r > 180 and pink.g < 160 and pink.b > 100

  id = in_plain_view(dive, :yellow_tang)
  (tang, parasites) = (dive.twin.habitat.fish[id], dive.twin.habitat.parasites(id))
  expect 0 < parasites < 8
  for nth in 0..8 {
    expect (dive.color(tang.parasite_place(nth)).r < 170) == (nth < parasites)
  }
}

test "each station has a cleaner, with a black stripe on a pale body" {
  set_time_limit(2m)
  var dive = Dive()
  dive.develop()
  for station in dive.twin.habitat.stations.open {
    body = dive.twin.wrasses[station.keeper.index()].body
    across = List.filled_by(7, k => dive.color(body.at + body.down() * (F32(k - 3) * 0.15)))
    expect across.any(color => color.b < 110 and color.r < 110)
    expect across.any(color => color.b > 210 and color.r > 170)
  }
}
