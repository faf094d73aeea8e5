// The list of weather to plan for.
import csv
import ./air { DryBulb, RelativeHumidity }
import ./units { Amount, Hours }

// A file can have a column even if it has no rows.
pub data WeatherFile { rows: List<Weather>, has_loads: Bool = false, has_hours: Bool = false }

pub data Weather {
  name: Text?,
  dry_bulb_c: DryBulb,
  humidity_percent: HumidityPercent,
  heat_load_kw: Amount? = none,  // in place of the plant's
  hours: RowHours = 1,
}

pub type RowHours = Hours where 0 <= it <= 1_000_000, "must be from 0 to 1,000,000"

// Some files give 60% as 0.6. Read as a percent, that would overstate what the towers can do.
pub type HumidityPercent = RelativeHumidity
  where it == 0.0 or it >= 1.0, "looks like a fraction, but must be a percent, such as 60 for 0.6"

Weather is csv.Csv

// Weather would read a blank load as none, and so as the plant's. This refuses it.
data RequiredLoad { heat_load_kw: Amount }

RequiredLoad is csv.Csv

const used_columns: List<Text> = ["name", "dry_bulb_c", "humidity_percent", "heat_load_kw", "hours"]

// Other columns are ignored, so they may share a name.
pub fn from_csv(source: Str) -> WeatherFile {
  var header = csv.reader(source, ',')
  _ = header.next()
  names = header.row.map(cell => cell.trim())
  if used_columns.any(column => names.count(name => name == column) > 1) {
    fail csv.ParseError { line: header.line, kind: :duplicate_column }
  }

  has_loads = names.has("heat_load_kw")
  rows = decode<Weather>(source, allow_missing: ["name", "heat_load_kw", "hours"])
  if has_loads { _ = decode<RequiredLoad>(source) }

  WeatherFile { rows, has_loads, has_hours: names.has("hours") }
}

fn decode<T: csv.Csv + Owned>(source: Str, allow_missing: [Str] = []) -> List<T> {
  header_rules = csv.HeaderRules { duplicate_names: :first }
  csv.decode_with<T>(
    source,
    csv.Options { header_rules, max_row_bytes: source.size },
    records: csv.RecordOptions { allow_missing, trim_cells: true },
  )
}
