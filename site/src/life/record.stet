// How one cleaner has fared over the last ten minutes, in half-minute columns.
import ../rules/hunger { Belly }
import ./lagoon { steps_a_second }
import ./stations { Market }

pub const seconds_a_column = 30
pub const steps_a_column = seconds_a_column * steps_a_second
pub const columns_kept = 20

// How a cleaner stands at one moment. `meals` and `bites` are all that it has ever had, and it has
// no `market` without a station.
pub data Reading { second: Int, meals: Int, bites: Int, belly: Belly, market: Market? }

// `start` is in seconds of reef time. `belly` and `market` are as the column ended.
pub data Column { key start: Int, meals: Int, bites: Int, belly: Belly, market: Market? }

// It keeps a reading from the start of each column, and no counts of its own that could drift from
// the ledger's.
pub type Record { pub readonly starts: List<Reading> }
  claim 1 <= @starts.size <= 20

pub fn Record.new() -> Record {
  Record {
    starts: [Reading { second: 0, meals: 0, bites: 0, belly: hunger.content, market: none }],
  }
}

pub fn Record.start_column(edit self, now: Reading) {
  claim @starts == (old @starts)[if old @starts.size == 20 { 1 } else { 0 }..] + [now]

  if @starts.size == columns_kept { _ = @starts.remove(0) }
  @starts.push(now)
}

// The running column comes last, and ends `now`.
pub fn Record.columns(self, now: Reading) -> List<Column> {
  // No meal or bite is left out of the columns, or counted in two.
  claim result.size == @starts.size
  claim result.sum(column => column.meals) == now.meals - @starts[0].meals
  claim result.sum(column => column.bites) == now.bites - @starts[0].bites

  var columns = List<Column>()
  for index, from in @starts {
    invariant columns.sum(column => column.meals)
      == (@starts.get(index) else now).meals - @starts[0].meals
    invariant columns.sum(column => column.bites)
      == (@starts.get(index) else now).bites - @starts[0].bites

    to = @starts.get(index + 1) else now
    columns.push(Column {
      start: from.second,
      meals: to.meals - from.meals,
      bites: to.bites - from.bites,
      belly: to.belly,
      market: to.market,
    })
  }

  columns
}
