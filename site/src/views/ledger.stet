// Where the selected vent's grains are, and how near it is to sealing.
import extra/data_table { Column }
import ../report { Report }
import ../rules/books { Books }

fn figures(field: Str, label: Str) -> Column {
  data_table.column(field, label, sortable: false, numeric: true)
}

pub view Ledger(books: Books) {
  live columns = [
    data_table.column("material", "Grains", sortable: false),
    figures("below", "Below"),
    figures("flying", "Flying"),
    figures("landed", "Landed"),
    Column { ..figures("supply", "Supply"), has_data: false },
  ]

  live table =
    data_table.table(books.accounts, account => account.material.name, @columns, is_paged: false)

  <div class="ledger">
    <data_table.Table table={@table} label="Where its grains are" cards={false}>
      view cell(account, field) {
        match field {
          "material" => <span class="material of-{account.material.name}">
            {account.material.label}
          </span>
          "below" => "{account.below.with_commas()}"
          "flying" => "{account.flying.with_commas()}"
          "landed" => "{account.landed.with_commas()}"
          else => "{account.total().with_commas()}"
        }
      }
    </data_table.Table>
  </div>
}

pub view Gauge(vent: Report, books: Books) {
  <div class="gauge">
    <span>"Weight on it " <b>{books.load.with_commas()}</b></span>
    <span>"Pressure " <b>{books.pressure.with_commas()}</b></span>
    <progress
      aria-label="How near it is to sealing"
      max={books.pressure + 1}
      value={books.load}
    ></progress>
    <p class="hint">
      match vent.state {
        :erupting => "It will seal when the weight passes its pressure."
        :quiet => "It has nothing to throw. Change its mixture to wake it."
        :sealed => "It's sealed for good, under the grains that lie on it."
      }
    </p>
  </div>
}
