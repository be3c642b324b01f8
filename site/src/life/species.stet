// The kinds of fish. Residents wear warm colors and travelers cool ones, so that a glance at a
// queue tells who is in it.

// `length` is from nose to tail, and `speed` is how far it can swim in a second.
pub table Species | title: Str      | plural: Str     | length: F32 | speed: F32 {
  clownfish       | "Clownfish"     | "clownfish"     | 5.6         | 15
  yellow_tang     | "Yellow tang"   | "yellow tangs"  | 6.2         | 17
  butterflyfish   | "Butterflyfish" | "butterflyfish" | 6.2         | 16
  anthias         | "Anthias"       | "anthias"       | 5.8         | 18
  flame_angel     | "Flame angel"   | "flame angels"  | 5.8         | 16
  grouper         | "Coral grouper" | "groupers"      | 9.5         | 14
}
