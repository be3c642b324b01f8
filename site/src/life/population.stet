// Who lives on the reef, and who passes through it.
import ./fish { Fish }
import ./home
import ./lagoon { Lagoon }
import ./resident { Resident }
import ./shoal { Shoal }

pub fn add_residents(edit fish: List<Fish>) -> List<Resident> {
  var residents = List<Resident>()
  for patch in home.all {
    for _ in 0..patch.residents {
      resident = Resident { id: fish.size, home: patch }
      fish.push(Fish(patch.species, resident.haunt(Lagoon(), 0)))
      residents.push(resident)
    }
  }

  residents
}

pub fn add_travelers(edit fish: List<Fish>) -> List<Shoal> {
  [
    Shoal(edit fish, :blue_tang, 6, side: 1, delay: 0),
    Shoal(edit fish, :fusilier, 8, side: -1, delay: 2),
    Shoal(edit fish, :parrotfish, 4, side: 1, delay: 30),
    Shoal(edit fish, :triggerfish, 5, side: -1, delay: 52),
    Shoal(edit fish, :manta, 1, side: -1, delay: 7),
    Shoal(edit fish, :turtle, 1, side: 1, delay: 20),
  ]
}
