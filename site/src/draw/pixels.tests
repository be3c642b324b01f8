// Helpers for the tests that look for things in the page's picture.
import shading { vec2 }
import test_tabs { TestColor }
import ../life/species { Species }
import ../life/world { Echo, World }
import ../looking { Dive }
import ../rules/cleaner { Cleaner }

// From a station's foot to the top of its coral.
pub const to_top_plate = vec2(0, -9.2)

// A calm fish of this kind that's in the window and side on, with nothing in front of it.
pub fn in_plain_view(world: World, species: Species) -> Size? {
  school = world.habitat.fish
  school.find_where(one => {
    is_posing =
      one.body.facing.abs() > 0.95 and one.jolt + one.alarm == 0 and 12 < one.body.at.x < 164
    one.species == species
      and is_posing
      and school.count(other => (other.body.at - one.body.at).length() < 5 + species.length / 4)
        == 1
      and world.wrasses.all(worker => (worker.body.at - one.body.at).length() > 12)
  })
}

// The color of such a fish, at a point that's measured forward and down in its own lengths.
pub fn skin(dive: Dive, species: Species, forward: F32, down: F32) -> TestColor {
  id = in_plain_view(dive.twin, species) else panic("none of that kind is in plain view")
  body = dive.twin.habitat.fish[id].body
  dive.color(body.at + (body.forward() * forward + body.down() * down) * species.length)
}

pub fn is_red(color: TestColor) -> Bool { color.r > 190 and color.g < 150 and color.b < 150 }

pub fn is_blue(color: TestColor) -> Bool { color.b > 200 and color.g < 150 and color.r < 110 }

pub fn latest_echo(world: World, keeper: Cleaner) -> Echo? {
  world.echoes.last_where(echo => echo.service.keeper == keeper)
}
