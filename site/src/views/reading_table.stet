// The table of all the readings. Its filter gives a family's members, or the unassigned list.
import extra/data_table { DataTable, Query, column }
import ../export { readings_text }
import ../report { reading_rows }
import ../rules/chainage { chainage_text }
import ../state
import ./export_buttons { ExportButtons }
import ./family_tag { FamilyTag }
import ./figures { Angle, Bearing }

var query = Query {}

// Brings the table into view, with only the readings of one status, such as "F1" or "Unassigned".
pub fn show_readings(status: Str) {
  @query = Query {}.with_filter("status", status, true)
  Window.scroll_to("table")
}

pub view ReadingTable() {
  live rows = reading_rows(state.notebooks, state.entries, state.family_numbers, state.stretches)

  live columns = [
    column("notebook", "Notebook", filter: true),
    column("line", "Line"),
    column("written", "As written"),
    column("convention", "Read as"),
    column("declination", "Declination"),
    column("dip_direction", "Dip direction"),
    column("dip", "Dip"),
    column("strike", "Strike"),
    column("chainage", "Chainage"),
    column("stretch", "Stretch", filter: state.is_divided),
    column("status", "Family", filter: true),
    column("note", "Note", cell_class: "wrap"),
  ]

  live table =
    data_table.table(@rows, row => "{row.position}", @columns, @query, on.query: @query = value)

  <section class="panel" id="table" aria-labelledby="table-title">
    <header>
      <h2 id="table-title">"All readings"</h2>
      <ExportButtons
        what="all the readings"
        is_empty={@rows.is_empty()}
        on.copy_table={export_buttons.copy_text(readings_text(@rows, '\t'))}
        on.download={export_buttons.download("fracture-readings.csv", readings_text(@rows, ','))}
      />
    </header>
    <DataTable
      cards={false}
      table={@table}
      label="All readings"
      empty="Paste some readings into a notebook."
    >
      view cell(row, field) {
        match field {
          "written" => <span class="written">{row.written}</span>
          "declination" => <Angle degrees={row.declination}/>
          "dip_direction" => <Bearing degrees={row.dip_direction}/>
          "dip" => <Angle degrees={row.dip}/>
          "strike" => <Bearing degrees={row.strike}/>
          "chainage" => if row.chainage is some(chainage) { "{chainage_text(chainage)} m" }
          "status" if row.family is not none => <FamilyTag number={row.family}/>
          else => "{@table.cell_text(row, field)}"
        }
      }
    </DataTable>
  </section>
}
