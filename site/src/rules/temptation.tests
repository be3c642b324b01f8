const bold = Temptation { greed: 60, wariness: 0, freedom: :captive }

test "each spectator makes a bite less likely" {
  expect [0, 1, 2, 3, 6].map(spectators => bold.bite_chance(spectators)) == [60, 36, 25, 20, 12]
}

test "a client that can go elsewhere is treated better" {
  expect Temptation { ..bold, freedom: :choosy }.bite_chance(0) == 30
  expect Temptation { ..bold, freedom: :traveling }.bite_chance(0) == 21
}

test "losing customers can halve a cleaner's boldness" {
  expect Temptation { ..bold, wariness: 100 }.bite_chance(0) == 30
}
