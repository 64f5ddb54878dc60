// The sheet that she reads out, prints or sends to the pilots.
import icons { Icon }
import locale
import extra/data_table
import widgets/toasts
import ../rules/briefing { Finding, Line, briefing_of }
import ../rules/logbook { Flight, practice_warning }
import ../rules/winds { layers_of }
import ../state/preferences
import ./chart { hue_of_row }
import ./drift_fan { DriftFan }
import ./ground_track { GroundTrack }
import ./wind_profile { WindArrow }

const columns = [
  data_table.column("heights", "Height", sortable: false, cell_class: "wrap"),
  data_table.column("from", "From", sortable: false, numeric: true),
  data_table.column("speed", "Speed", sortable: false, numeric: true),
  data_table.column("toward", "Toward", sortable: false, numeric: true),
]

// One page holds every row, and its columns then take just the room that they need.
pub fn one_page(row_count: Int) -> data_table.Query {
  data_table.Query { page_size: max(row_count, 1) }
}

action copy_text(text: Text) {
  skip if running

  if await Clipboard.write(text) {
    toasts.show("The briefing is copied.", kind: :success)
  } else {
    toasts.show("This browser wouldn't copy it.", kind: :error)
  }
}

pub view BriefingSheet(flight: Flight) {
  title = if flight.is_practice() { practice_warning } else { "Winds for pilots" }
  released = "Balloon released {locale.date_time(flight.run.released_at)}"

  if briefing_of(flight.run, flight.choices, preferences.units) is some(briefing) {
    <div class="briefing">
      <article class="paper light">
        <header>
          <hgroup><h2>{title}</h2><p>{released}</p></hgroup>
          <button on.click={copy_text(briefing.as_text("{title}\n{released}"))}>
            <Icon name={icons.clipboard_copy}/>
            "Copy"
          </button>
          <button on.click={Window.print()}><Icon name={icons.printer}/>"Print"</button>
        </header>
        for notice in briefing.notices { <p class="notice">{notice}</p> }
        <Findings findings={briefing.findings}/>
        <Rows flight={flight} lines={briefing.lines}/>
        <p class="basis">{briefing.basis}</p>
      </article>
      <div class="drawings">
        <DriftFan run={flight.run} choices={flight.choices}/>
        <GroundTrack run={flight.run} field={flight.choices.field()} can_zoom={true}/>
      </div>
    </div>
  } else {
    <p class="empty">"There are no winds to report, since no sighting has been typed."</p>
  }
}

view Findings(findings: List<Finding>) {
  <dl class="findings">
    for finding in findings {
      <div>
        <dt>{finding.title}</dt>
        <dd class="figure">{finding.figure}</dd>
        <dd>{finding.detail}</dd>
        for i, label in finding.labels key i {
          <dd class="note" class.rough={label is :rough}>{label.text()}</dd>
        }
      </div>
    }
  </dl>
}

view Rows(flight: Flight, lines: List<Line>) {
  live table = data_table.table(lines, it => "{it.row.air.bottom}", columns, one_page(lines.size))
  live layers = layers_of(flight.run)
  live label = if flight.choices.thickness is none {
    "Wind in each layer"
  } else {
    "Wind in each band"
  }

  <data_table.Table table={@table} label={@label} cards={false}>
    view cell(line, field) {
      match field {
        "heights" => {
          <span class="heights">{line.heights}</span>
          for i, label in line.row.labels key i {
            <small class="note" class.rough={label is :rough}>" {label.text()}"</small>
          }
          if line.peak is some(peak) { <small class="peak">" {peak}"</small> }
        }
        "toward" => {
          hue = hue_of_row(line.row, flight.choices, @layers)
          <span class="heading">
            {line.toward}
            <span class="token" style.color="hsl({hue} 80% 72%)">
              <WindArrow wind={line.row.wind}/>
            </span>
          </span>
        }
        else => <b>{@table.cell_text(line, field)}</b>
      }
    }
  </data_table.Table>
}
