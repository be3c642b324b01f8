// A cleaner's record, as a chart and as figures.
import fields
import extra/data_table
import ../life/record { Column }
import ../life/stations { Market }

pub view RecordChart(columns: List<Column>) {
  var shows_figures = false

  <h3>"Its last ten minutes, by the half minute"</h3>
  <div class="record" role="img" aria-label="A chart of the figures that follow">
    for column in columns {
      // A cleaner has time for 50 mouthfuls in a column.
      <div class="market-{column.market?.name else "none"}">
        <div class="level"><span class="belly" style.height="{column.belly}%"></span></div>
        <div class="mouthfuls">
          <span class="meals" style.height="{column.meals * 2}%"></span>
          <span class="bites" style.height="{column.bites * 2}%"></span>
        </div>
      </div>
    }
  </div>
  <div aria-hidden="true">
    <div class="axis"><span>"10 min ago"</span><span>"5"</span><span>"now"</span></div>
    <ul class="legend">
      <li><i class="belly"></i>"Belly"</li>
      <li><i class="meals"></i>"Meals"</li>
      <li><i class="bites"></i>"Bites"</li>
      for market in Market.all {
        <li><i class="market-{market.name}"></i>{market.title}</li>
      }
      <li><i class="market-none"></i>{title_of(none)}</li>
    </ul>
  </div>
  <button
    class="link small"
    aria-expanded={@shows_figures}
    on.click={@shows_figures = not @shows_figures}
  >
    if @shows_figures { "Hide the figures" } else { "Show the figures" }
  </button>
  if @shows_figures { <Figures columns={columns}/> }
}

fn title_of(market: Market?) -> Text { market?.title else "No station" }

data Row { from: Text, meals: Int, bites: Int, belly: Int, market: Text }

Row is fields.Fields

fn row_of(column: Column) -> Row {
  Row {
    from: "{column.start / 60}:{(column.start % 60).zero_pad(2)}",
    meals: column.meals,
    bites: column.bites,
    belly: column.belly,
    market: title_of(column.market),
  }
}

view Figures(columns: List<Column>) {
  live headings = [
    data_table.column("from", "From", sortable: false),
    data_table.column("meals", "Meals", sortable: false),
    data_table.column("bites", "Bites", sortable: false),
    data_table.column("belly", "Belly", sortable: false),
    data_table.column("market", "Market", sortable: false),
  ]
  live rows = columns.map(row_of)
  live table = data_table.table(@rows, row => row.from, @headings)

  <data_table.Table
    table={@table}
    label="Each half minute of reef time"
    cards={false}
    class="figures"
  />
}
