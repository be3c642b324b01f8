// A creature as the GPU draws it: where it is, how it's turned, and what's happening to it.
import shading { Quad, Rgb, Rgba, Vec2, noise, rgb, sin, smoothstep, vec2, white }
import ../life/fish { Fish, parasite_offset }
import ../life/habitat { Habitat }
import ../life/species { Species }
import ../life/swimmer { Swimmer }
import ../life/world { World }
import ../life/wrasse { Wrasse }
import ../rules/client { max_parasites }
import ../rules/hunger
import ../rules/ledger { ClientId }
import ./finned
import ./giants
import ./light { Light }
import ./shapes { coat, cover }
import ./skins { Build }
import ./tints

// How far a figure's quad reaches from its middle, in half lengths.
const margin: F32 = 1.2

// A cleaner has no `species`, and only a cleaner wears its `tint`. `size` is half its length.
pub data Figure {
  species: Species?,
  build: Build,
  body: Swimmer,
  size: F32,
  tint: Rgb = white,
  parasites: F32 = 0,
  jolt: F32 = 0,
}

// The clients from back to front, and then the cleaners, which nothing should hide.
pub fn all(world: World) -> List<Figure> {
  habitat = world.habitat
  back_to_front(habitat).map(id => of_client(habitat.fish[id], habitat.parasites(id)))
    + habitat.stations.open.map(station => of_cleaner(world.wrasse(station.keeper)))
    + world.wrasses.filter(worker => worker.abandoned is not none).map(of_cleaner)
}

// The client that's drawn at a place, and the front one if there are several.
pub fn client_at(habitat: Habitat, at: Vec2) -> ClientId? {
  back_to_front(habitat)
    .last_where(id => of_client(habitat.fish[id], habitat.parasites(id)).covers(at))
}

// Smaller fish are in front of larger ones.
fn back_to_front(habitat: Habitat) -> List<ClientId> {
  ids = List.filled_by(habitat.fish.size, id => ClientId(id))
  ids.sorted_by(id => -habitat.fish[id].species.length)
}

fn of_client(one: Fish, parasites: Int) -> Figure {
  Figure {
    species: one.species,
    build: skins.build_of(one.species),
    body: Swimmer { ..one.body, pitch: one.body.pitch + sin(one.jolt * 26) * one.jolt * 0.6 },
    size: one.species.length / 2,
    parasites: F32(parasites),
    jolt: one.jolt,
  }
}

fn of_cleaner(worker: Wrasse) -> Figure {
  Figure {
    species: none,
    build: skins.wrasse_build(F32(worker.belly) / F32(hunger.full)),
    body: worker.body,
    size: wrasse.length / 2,
    tint: tints.of_cleaner(worker.keeper),
  }
}

pub fn Figure.quad(self) -> Quad {
  reach = @size * margin
  Quad { center: @body.at, across: @body.forward() * reach, down: @body.down() * reach }
}

fn Figure.covers(self, at: Vec2) -> Bool {
  (offset, forward) = ((at - @body.at) / @size, @body.forward())
  point = vec2(offset.dot(forward) / forward.length_squared(), offset.dot(@body.down()))
  point.x.abs() < margin and point.y.abs() < margin and @paint(point, 0.01).a > 0.5
}

pub fn Figure.color_at(self, uv: Vec2, at: Vec2, light: Light) -> Rgba? {
  (point, blur) = ((uv * 2 - 1) * margin, light.blur / @size)
  bare = @paint(point, blur)
  if bare.a < 0.004 { return none }

  paint = @with_parasites(bare, point, blur)

  // Fish keep most of their color after dark, so that the queues can still be read.
  lit = paint.rgb() * light.sun.mix(white, 0.8) * (0.9 + noise(at * 0.3 + light.time * 0.5) * 0.3)
  flush = rgb(1.6, 0.04, 0.04) * paint.a
  lit.mix(flush, smoothstep(0.3, 1, @jolt) * 0.9).with_alpha(paint.a)
}

fn Figure.paint(self, point: Vec2, blur: F32) -> Rgba {
  if @species == :manta { return giants.manta(point, @body.stroke, blur) }
  if @species == :turtle { return giants.turtle(point, @body.stroke, blur) }

  straight = finned.straighten(point, @body.stroke)
  skin = match @species {
    some(species) => skins.markings(species, straight, finned.on_fin(straight, @build))
    none => skins.wrasse(straight, @tint)
  }

  finned.paint(straight, @build, skin, @body.stroke, blur)
}

// Every parasite in the ledger is a speck on its fish.
fn Figure.with_parasites(self, under: Rgba, point: Vec2, blur: F32) -> Rgba {
  var nearest: F32 = 9
  for k in 0..max_parasites {
    if F32(k) < @parasites {
      nearest = min(nearest, (point - parasite_offset(F32(k))).length())
    }
  }

  radius = 0.02 + 0.13 / @size
  rimmed = coat(under, rgb(0.9, 0.9, 0.6), cover(nearest - radius * 1.25, blur) * 0.7)
  coat(rimmed, rgb(0.05, 0.015, 0.01), cover(nearest - radius, blur))
}
