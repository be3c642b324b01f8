// A client as it swims. Its parasites and opinions are in the Ledger.
import shading { Vec2, direction, sqrt, vec2 }
import ../rules/cleaner { Cleaner }
import ./species { Species }
import ./swimmer { Swimmer }

// It goes to the cleaner that's its `errand`, and otherwise to its `haunt`. `jolt` fades from 1
// after it feels a bite, and `alarm` after it sees one.
pub data Fish {
  species: Species,
  body: Swimmer,
  haunt: Vec2,
  errand: Cleaner? = none,
  is_eager: Bool = false,
  jolt: F32 = 0,
  alarm: F32 = 0,
}

pub fn Fish.new(species: Species, at: Vec2) -> Fish {
  Fish { species, body: Swimmer { at }, haunt: at }
}

pub fn Fish.top_speed(self) -> F32 {
  @species.speed * (if @is_eager { 1.9 } else { 1 + @jolt + @alarm / 2 })
}

// Where a fish's nth parasite clings, forward and down from its middle, in half lengths.
pub fn parasite_offset(nth: F32) -> Vec2 {
  direction(nth * 2.4) * vec2(0.15, 0.075) * sqrt(nth + 0.6) + vec2(0.1, 0.02)
}

pub fn Fish.parasite_place(self, nth: Int) -> Vec2 {
  offset = parasite_offset(F32(nth)) * (@species.length / 2)
  @body.at + @body.forward() * offset.x + @body.down() * offset.y
}
