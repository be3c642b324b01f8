// The colors that carry a meaning. The picture and the panels share them.
import shading { Rgb, rgb, srgb }
import ../rules/cleaner { Cleaner }
import ../rules/memory { neutral }

table hex_of(keeper: Cleaner) -> u32 {
  :nip   => 0xff6f91
  :pearl => 0x8ff5dc
  :ziggy => 0xffc04d
  :moss  => 0xa8e85a
  :juno  => 0xc596ff
  :fang  => 0xff8448
}

pub fn of_cleaner(keeper: Cleaner) -> Rgb { srgb(hex_of(keeper)) }

// Red for distrust, through yellow, to green for trust.
pub fn of_opinion(opinion: Int) -> Rgb {
  extreme = if opinion < neutral { rgb(1, 0.06, 0.07) } else { rgb(0.1, 0.95, 0.22) }
  rgb(1, 0.78, 0.1).mix(extreme, F32((opinion - neutral).abs()) / F32(neutral))
}

// A color's red, green and blue, as CSS's `rgb` takes them.
pub fn for_css(color: Rgb) -> (u8, u8, u8) {
  packed = color.opaque().to_packed()
  (u8.wrap(packed), u8.wrap(packed >> 8), u8.wrap(packed >> 16))
}
