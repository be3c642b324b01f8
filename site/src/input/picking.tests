import shading { direction }
import ../draw/figure { Figure }
import ../draw/light { Light }
import ../life/fish { Fish }
import ../life/staging { aspect_of }
import ../life/world { World }
import ./hand { Hand }

// A reef where shoals have been called together, and so overlap each other and the coral.
fn crowded(seed: u8, calls: [Cleaner], width: u8) -> World {
  var world = World(seed)
  world.resize(aspect_of(width))
  for _ in 0..3 { world.call_shoal(:ziggy) }
  for keeper in calls { world.call_shoal(keeper) }
  world.run(8 + Int(seed) % 16)
  world
}

// Places on and around each fish that's in the window.
fn places_to_try(habitat: Habitat) -> List<Vec2> {
  habitat.fish
    .flat_map(one => List.filled_by(8, k => {
      one.body.at + direction(F32(k) * 2.4 + one.body.stroke) * (one.species.length * F32(k) / 14)
    }))
    .filter(at => 0 < at.x < habitat.lagoon.size.x and 0 < at.y < habitat.lagoon.size.y)
}

// How much of the pixel at this place a figure covers, when the GPU draws its quad.
fn coverage(drawn: Figure, at: Vec2, light: Light) -> F32 {
  quad = drawn.quad()
  uv = vec2(
    (at - quad.center).dot(quad.across) / quad.across.length_squared(),
    (at - quad.center).dot(quad.down) / quad.down.length_squared(),
  ) / 2 + 0.5
  if 0 <= uv.x <= 1 and 0 <= uv.y <= 1 { drawn.color_at(uv, at, light)?.a else 0 } else { 0 }
}

// A fish's outline takes in a square of 3 units about its middle, however thin it's drawn.
fn is_at_middle(one: Fish, at: Vec2) -> Bool {
  (at.x - one.body.at.x).abs() <= 1.5 and (at.y - one.body.at.y).abs() <= 1.5
}

test "a press picks the front fish that's drawn there, or else a station, or else a fish nearby" (
  seed: u8,
  calls: List<Cleaner>,
  width: u8,
) {
  var world = crowded(seed, calls, width)
  habitat = copy world.habitat
  light = Light(0, habitat.lagoon.size, 0.26)
  clients = figure.all(world).filter(drawn => drawn.species is not none)
  for at in places_to_try(habitat) {
    var hand = Hand()
    hand.press(edit world, at / habitat.lagoon.size)
    expect hand.is_over_subject(habitat) == (hand.subject is not none)
    if clients.last_where(drawn => coverage(drawn, at, light) > 0) is some(front) {
      // A pixel on a fish's very edge may go either way.
      if coverage(front, at, light) < 0.9 { continue }
      expect hand.subject is some(:fish(id)) and habitat.fish[id].body.at == front.body.at
    } else if habitat.fish.any(one => is_at_middle(one, at)) {
      expect hand.subject is some(:fish(id)) and is_at_middle(habitat.fish[id], at)
    } else if station_at(habitat, at) is some(station) {
      expect hand.subject == :cleaner(station.keeper)
    } else {
      near = habitat.fish.filter(one => (one.body.at - at).length() < one.species.length * 0.42)
      expect if hand.subject is some(:fish(id)) {
        near.has(habitat.fish[id])
      } else {
        near.is_empty()
      }
    }
  }
}

test "a drag herds the shoal of the traveler whose card its press opened, however late it starts" (
  seed: u8,
  calls: List<Cleaner>,
  width: u8,
  delay: u8,
) {
  var at_press = crowded(seed, calls, width), at_drag = copy at_press
  for _ in 0..delay { at_drag.step() }
  for at in places_to_try(at_press.habitat) {
    var hand = Hand()
    spot = at / at_press.habitat.lagoon.size
    hand.press(edit at_press, spot)
    some(:fish(id)) = hand.subject else continue
    if at_press.resident(id) is not none { continue }

    var world = copy at_drag
    hand.move(edit world, vec2(spot.x, if spot.y < 0.5 { 1 } else { 0 }))
    expect world.shoals.all(shoal => (shoal.plan is :herded(_)) == shoal.members.has(id))
  }
}
