// The kinds of fish. Residents wear warm colors and travelers cool ones, so that a glance at a
// queue tells who is in it.

// `party` is what they're called together. `length` is from nose to tail, and `speed` is how far it
// can swim in a second.
pub table Species | title: Str      | party: Str      | length: F32 | speed: F32 {
  clownfish       | "Clownfish"     | "clownfish"     | 6.4         | 15
  yellow_tang     | "Yellow tang"   | "yellow tangs"  | 7.0         | 17
  butterflyfish   | "Butterflyfish" | "butterflyfish" | 7.0         | 16
  anthias         | "Anthias"       | "anthias"       | 6.6         | 18
  flame_angel     | "Flame angel"   | "flame angels"  | 6.6         | 16
  grouper         | "Coral grouper" | "groupers"      | 10.5        | 14
  blue_tang       | "Blue tang"     | "blue tangs"    | 7.4         | 22
  fusilier        | "Fusilier"      | "fusiliers"     | 7.2         | 25
  parrotfish      | "Parrotfish"    | "parrotfish"    | 9.8         | 20
  triggerfish     | "Triggerfish"   | "triggerfish"   | 8.0         | 21
  turtle          | "Green turtle"  | "turtle"        | 14          | 13
  manta           | "Manta ray"     | "manta"         | 24          | 17
}
