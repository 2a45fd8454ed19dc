// The two tables as text for a spreadsheet: a CSV file, or with tabs for the clipboard.
import csv
import ./report { FamilyRow, ReadingRow }
import ./rules/angles { Degrees, angle_text }
import ./rules/chainage { chainage_text }
import ./rules/families { family_name }

pub fn families_text(rows: [FamilyRow], separator: csv.Separator) -> Text {
  var out = csv.Writer.for_people(separator)
  out.write_row([
    "Family", "Count", "Dip direction", "Dip", "Strike (right-hand rule)", "Scatter", "Fisher K",
    "Tunnel heading", "Angle to axis", "Strike to heading", "How it lies", "Rating", "Stretch",
  ])

  for row in rows {
    out.write_row([
      family_name(row.number),
      "{row.readings}",
      cell(row.dip_direction),
      cell(row.dip),
      cell(row.strike),
      cell(row.scatter),
      row.fisher_k.map(k => "{k}") else "",
      cell(row.heading),
      cell(row.angle_to_axis),
      cell(row.strike_to_heading),
      row.lie,
      row.rating.label,
      row.stretch,
    ])
  }

  out.take_text()
}

pub fn readings_text(rows: [ReadingRow], separator: csv.Separator) -> Text {
  // The third column is marked as a code, or a spreadsheet would take "10/12" for a date.
  var out = csv.Writer.for_people(separator, [:words, :general, :codes])
  out.write_row([
    "Notebook", "Line", "As written", "Read as", "Declination", "Dip direction", "Dip",
    "Strike (right-hand rule)", "Family", "Note", "Chainage", "Stretch",
  ])

  for row in rows {
    out.write_row([
      row.notebook,
      "{row.line}",
      row.written,
      row.convention,
      cell(row.declination),
      cell(row.dip_direction),
      cell(row.dip),
      cell(row.strike),
      row.status,
      row.note,
      row.chainage.map(chainage_text) else "",
      row.stretch,
    ])
  }

  out.take_text()
}

fn cell(angle: Degrees?) -> Text { angle_text(angle else return "") }
