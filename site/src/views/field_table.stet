import browser
import icons { Icon }
import extra/data_table
import ../rules/field_sheet { as_csv, footnote, lines_of }
import ../rules/logbook { Flight }
import ../state/preferences
import ./briefing_sheet { one_page }

const columns = [
  data_table.column("time", "Time", sortable: false),
  data_table.column("height", "Height", sortable: false, numeric: true),
  data_table.column("bearing", "Bearing", sortable: false, numeric: true),
  data_table.column("elevation", "Elevation", sortable: false, numeric: true),
  data_table.column("distance", "Distance", sortable: false, numeric: true),
  data_table.column("wind", "Wind", sortable: false, numeric: true),
  data_table.column("note", "Note", sortable: false, cell_class: "wrap"),
]

fn download(flight: Flight) {
  name = "{if flight.is_practice() { "practice" } else { "wind-run" }}-{flight.id}.csv"
  Files.download(File([as_csv(flight)], name))
}

pub view FieldTable(flight: Flight) {
  live lines = lines_of(flight.run, preferences.units)
  live table = data_table.table(@lines, line => line.time, columns, one_page(@lines.size))

  <div class="stack">
    <data_table.Table
      table={@table}
      label="Field sheet"
      cards={false}
      empty="No sighting has been typed."
    />
    <div class="row">
      <p class="muted">{footnote(flight.run)}</p>
      <button class="end" on.click={download(flight)}>
        <Icon name={icons.download}/>"Download CSV"
      </button>
    </div>
  </div>
}
