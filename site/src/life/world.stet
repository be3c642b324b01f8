// The whole reef. It's a plain value that needs no GPU, so tests can run it for minutes.
import ./lagoon { Lagoon, step_seconds, steps_a_second }
import ./stations { Stations }

pub type World {
  pub readonly lagoon: Lagoon = Lagoon(),
  pub readonly stations: Stations = Stations(),
  steps: Int = 0,
}

pub fn World.new() -> World { World {} }

pub fn World.resize(edit self, aspect: F32) { @lagoon = Lagoon(aspect) }

// The time in seconds. It starts again each hour, before an F32 gets too coarse for smooth motion.
pub fn World.time(self) -> F32 { F32(@steps % (3600 * steps_a_second)) * step_seconds }

pub fn World.step(edit self) { @steps += 1 }
