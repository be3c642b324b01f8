test "a bite that's felt costs more than one that's seen" {
  (felt, seen) = (Memory().after_bite(:felt), Memory().after_bite(:seen))
  expect (felt.opinion, felt.bites_felt, felt.bites_seen) == (10, 1, 0)
  expect (seen.opinion, seen.bites_felt, seen.bites_seen) == (32, 0, 1)
  expect felt.after_bite(:felt).opinion == 0
}

test "honest work wins trust" {
  expect Memory().after_meal(:felt).opinion == 53
  expect Memory().after_meal(:seen).opinion == 51
}

test "time softens a grudge, and leaves any other opinion alone" {
  expect Memory().after_bite(:seen).softened().opinion == 33
  expect Memory().softened().opinion == 50
  expect Memory().after_meal(:felt).softened().opinion == 53
}
