// The list of weather to plan for.
import csv
import ./air { DryBulb, RelativeHumidity }

pub data Weather { name: Text?, dry_bulb_c: DryBulb, humidity_percent: HumidityPercent }

// Some files give 60% as 0.6. Read as a percent, that would overstate what the towers can do.
pub type HumidityPercent = RelativeHumidity
  where it == 0.0 or it >= 1.0, "looks like a fraction, but must be a percent, such as 60 for 0.6"

Weather is csv.Csv

const used_columns: List<Text> = ["name", "dry_bulb_c", "humidity_percent"]

// Other columns are ignored, so they may share a name.
pub fn from_csv(source: Str) -> List<Weather> {
  var header = csv.reader(source, ',')
  _ = header.next()
  if used_columns.any(column => header.row.count(cell => cell.trim() == column) > 1) {
    fail csv.ParseError { line: header.line, kind: :duplicate_column }
  }

  header_rules = csv.HeaderRules { duplicate_names: :first }
  csv.decode_with<Weather>(
    source,
    csv.Options { header_rules, max_row_bytes: source.size },
    records: csv.RecordOptions { allow_missing: ["name"], trim_cells: true },
  )
}
