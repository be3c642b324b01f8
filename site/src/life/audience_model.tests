// A plain model of who should be watching. Keep it apart from watchers.stet, which it checks.
import shading { vec2 }
import ../rules/cleaner { Cleaner }
import ../rules/ledger { ClientId }
import ./reports
import ./world { World }

// The cleaner that a fish should be watching. It finds the station by letting go on a copy.
fn should_watch(world: World, id: ClientId) -> Cleaner? {
  index = try world.shoals.find_where(shoal => shoal.members.has(id) and shoal.plan is :herded(_))
  var twin = world
  twin.release_shoal(index)
  :visiting(keeper) = twin.shoals[index].plan else return none
  middle = (try world.habitat.foot(keeper)) - vec2(0, 6)
  if (world.habitat.fish[id].body.at - middle).length() < 34 { keeper } else { none }
}

// Just those fish watch that should, and each label counts them and its queue.
pub fn expect_right_audiences(world: World) {
  var watched = List<Cleaner>()
  for id, client in world.habitat.ledger.clients {
    if client.host() is not none { continue }
    keeper = should_watch(world, id)
    expect client.place == if keeper is some(one) { :watching(one) } else { :away }
    if keeper is some(one) { watched.push(one) }
  }

  for report in reports.all(world) {
    queuing = world.habitat.ledger.queue(report.keeper).size
    expect report.spectators == queuing + watched.count(keeper => keeper == report.keeper)
  }
}
