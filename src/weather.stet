// The list of weather to plan for.
import csv
import ./air { DryBulb, RelativeHumidity }

pub data Weather { name: Text?, dry_bulb_c: DryBulb, humidity_percent: RelativeHumidity }

Weather is csv.Csv

const used_columns: List<Text> = ["name", "dry_bulb_c", "humidity_percent"]

// Other columns are ignored, so they may share a name.
pub fn from_csv(source: Str) -> List<Weather> {
  var header = csv.reader(source, ',')
  _ = header.next()
  if used_columns.any(column => header.row.count(cell => cell.trim() == column) > 1) {
    fail csv.ParseError { line: header.line, kind: :duplicate_column }
  }

  header_rules = csv.HeaderRules { duplicate_names: :first }
  csv.decode_with<Weather>(
    source,
    csv.Options { header_rules, max_row_bytes: source.size },
    records: csv.RecordOptions { allow_missing: ["name"], trim_cells: true },
  )
}
