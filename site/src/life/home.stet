// The patches of coral where the residents live. A resident never strays far from its own.
import shading { Vec2, vec2 }
import ./species { Species }

// How far a resident will go to be cleaned, as a share of the window.
pub const reach: F32 = 0.32

pub data Home { species: Species, spot: Vec2, residents: Size }

pub const all: List<Home> = [
  Home { species: :anthias, spot: vec2(0.09, 0.44), residents: 5 },
  Home { species: :clownfish, spot: vec2(0.09, 0.88), residents: 4 },
  Home { species: :grouper, spot: vec2(0.36, 0.89), residents: 2 },
  Home { species: :butterflyfish, spot: vec2(0.58, 0.83), residents: 4 },
  Home { species: :yellow_tang, spot: vec2(0.77, 0.41), residents: 5 },
  Home { species: :flame_angel, spot: vec2(0.935, 0.89), residents: 3 },
]

pub fn Home.reaches(self, spot: Vec2) -> Bool { (spot - @spot).length() <= reach }
