// The colors that carry a meaning. The picture and the panels share them.
import shading { Rgb, srgb }
import ../rules/cleaner { Cleaner }

table hex_of(keeper: Cleaner) -> u32 {
  :nip   => 0xff6f91
  :pearl => 0x8ff5dc
  :ziggy => 0xffc04d
  :moss  => 0xa8e85a
  :juno  => 0xc596ff
  :fang  => 0xff8448
}

pub fn of_cleaner(keeper: Cleaner) -> Rgb { srgb(hex_of(keeper)) }
