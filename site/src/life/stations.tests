fn markets(stations: Stations) -> List<Market> {
  stations.open.map(station => stations.market(station))
}

test "the first stations have room, on a desk or a phone" {
  (stations, shape) = (Stations(), Lagoon(each(0.46, 1.0, 1.6, 2.2)))
  expect stations.open.all(station => stations.has_room(station.keeper, station.spot, shape))
  expect markets(stations) == [:monopoly, :competition, :competition]
}

test "a new neighbor breaks a monopoly, and closing a rival makes one" {
  var stations = Stations()
  expect stations.plant(:moss, vec2(0.22, 0.89), Lagoon())
  stations.close(:pearl)
  expect stations.open.map(station => station.keeper) == [:nip, :ziggy, :moss]
  expect markets(stations) == [:competition, :monopoly, :competition]
}

test "a station can't stand in open water, at the edge, on a home or on another station" {
  var stations = Stations()
  spot = each(vec2(0.4, 0.2), vec2(0.01, 0.65), home.all[3].spot, vec2(0.5, 0.5))
  expect not stations.plant(:moss, spot, Lagoon())
  stations.move(:nip, spot, Lagoon())
  expect stations == Stations()
}

test "a station can move a little way, since it's no obstacle to itself" {
  var stations = Stations()
  stations.move(:nip, vec2(0.25, 0.65), Lagoon())
  expect stations.of(:nip)?.spot == vec2(0.25, 0.65)
}

test "there are only six cleaners" {
  var stations = Stations()
  for nth, spot in [vec2(0.22, 0.89), vec2(0.32, 0.39), vec2(0.47, 0.77)] {
    expect stations.plant(Cleaner.all[3 + nth], spot, Lagoon())
  }

  expect stations.has_room(:fang, vec2(0.9, 0.45), Lagoon())
  expect stations.idle_cleaners().is_empty()
  expect not stations.plant(each(Cleaner.all), vec2(0.9, 0.45), Lagoon())
}
