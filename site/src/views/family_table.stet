// The table of families.
import extra/data_table { column }
import ../export { families_text }
import ../rules/angles { azimuth_text }
import ../state
import ./export_buttons { ExportButtons }
import ./family_tag { FamilyTag }
import ./figures { Angle, Bearing }
import ./rating_badge { RatingBadge }

pub view FamilyTable() {
  live rows = state.family_rows
  live unsettled = state.entries.count(entry => entry.plane() is none)
  live course = if state.is_divided {
    "has its own heading in each stretch"
  } else {
    "heads toward {azimuth_text(state.heading)}°"
  }

  live columns = [
    column("number", "Family"),
    column("stretch_index", "Stretch"),
    column("readings", "Count"),
    column("dip_direction", "Dip direction"),
    column("dip", "Dip"),
    column("strike", "Strike"),
    column("scatter", "Scatter"),
    column("fisher_k", "Fisher K"),
    column("angle_to_axis", "Angle to axis"),
    column("strike_to_heading", "Strike to heading"),
    column("lie", "How it lies"),
    column("rating", "Rating"),
  ]

  live table = data_table.table(
    @rows,
    row => "{row.stretch_index} {row.number}",
    @columns,
    default_sort: if state.is_divided { "stretch_index" } else { "number" },
  )

  <section class="panel" id="families" aria-labelledby="families-title">
    <header>
      <h2 id="families-title">"Families"</h2>
      <ExportButtons
        what="the families"
        is_empty={@rows.is_empty()}
        on.copy_table={export_buttons.copy_text(families_text(@rows, '\t'))}
        on.download={export_buttons.download("fracture-families.csv", families_text(@rows, ','))}
      />
    </header>
    if @unsettled > 0 {
      <p class="caution">
        "These figures leave out {@unsettled.with_noun("reading that is", "readings that are")} held, unreadable or waiting for a convention."
      </p>
    }
    <data_table.Table table={@table} label="Families" empty="There are no families yet.">
      view cell(row, field) {
        match field {
          "number" => <FamilyTag number={row.number}/>
          "stretch_index" => "{row.stretch}"
          "dip_direction" => <Bearing degrees={row.dip_direction}/>
          "dip" => <Angle degrees={row.dip}/>
          "strike" => <Bearing degrees={row.strike}/>
          "scatter" => { "± " <Angle degrees={row.scatter}/> }
          "angle_to_axis" => <Angle degrees={row.angle_to_axis}/>
          "strike_to_heading" => <Angle degrees={row.strike_to_heading}/>
          "lie" => <span class="lie">{row.lie}</span>
          "rating" => <RatingBadge rating={row.rating}/>
          else => "{@table.cell_text(row, field)}"
        }
      }
    </data_table.Table>
    if @table.page_count > 1 { <data_table.Footer table={@table}/> }
    <p class="footnote">
      "Bearings are from true north, strikes follow the right-hand rule, and the tunnel is level and {@course}. "
      "Ratings are Bieniawski's (1989), and go by orientation alone."
    </p>
  </section>
}
