// The list of weather to plan for.
import csv
import ./air { DryBulb, RelativeHumidity }
import ./units { Amount, Hours }

// A file can have a column even if it has no rows.
pub data WeatherFile { rows: List<Weather>, has_loads: Bool = false, has_hours: Bool = false }

pub data Weather {
  name: Text?,
  dry_bulb_c: DryBulb,
  humidity_percent: HumidityPercent,
  heat_load_kw: Amount? = none,  // in place of the plant's
  hours: RowHours = 1,
}

pub type RowHours = Hours where 0 <= it <= 1_000_000, "must be from 0 to 1,000,000"

// Some files give 60% as 0.6. Read as a percent, that would overstate what the towers can do.
pub type HumidityPercent = RelativeHumidity
  where it == 0.0 or it >= 1.0, "looks like a fraction, but must be a percent, such as 60 for 0.6"

Weather is csv.Csv

// Weather would read a blank load as none, and so as the plant's. This refuses it.
data RequiredLoad { heat_load_kw: Amount }

RequiredLoad is csv.Csv

const used_columns: List<Text> = ["name", "dry_bulb_c", "humidity_percent", "heat_load_kw", "hours"]

// If one of these were ignored for a slip in its heading, a default would silently take its place.
const defaulted_columns: List<Text> = ["heat_load_kw", "hours"]

// What `trim_cells` drops. `trim` would drop form feeds too.
const spaces_and_tabs = ascii_set(" \t")

pub data MisspelledHeading { line: Size, column: Int, spelling: Text }

pub MisspelledHeading is Shown {
  fn text(self) -> Text {
    "column {@column}'s heading must be spelled exactly \"{@spelling}\", on line {@line}"
  }
}

// Other columns are ignored, so they may share a name.
pub fn from_csv(contents: Str) -> WeatherFile {
  source = one_row_per_line(contents)

  var header = csv.reader(source, ',')
  _ = header.next()
  for at, heading in header.row {
    if nearly_named_column(heading) is some(spelling) {
      fail MisspelledHeading { line: header.line, column: at + 1, spelling }
    }
  }

  names = header.row.map(cell => cell.trim())
  if used_columns.any(column => names.count(name => name == column) > 1) {
    fail csv.ParseError { line: header.line, kind: :duplicate_column }
  }

  has_loads = names.has("heat_load_kw")
  rows = decode<Weather>(source, allow_missing: ["name", "heat_load_kw", "hours"])
  if has_loads { _ = decode<RequiredLoad>(source) }

  WeatherFile { rows, has_loads, has_hours: names.has("hours") }
}

// Returns the same lines, with each blank row emptied, so that `decode` skips it but counts its
// line. CSV lets a quoted cell run over several lines. That's refused, since two ditto marks would
// swallow a row. Any other fault is left for `decode` to report.
fn one_row_per_line(contents: Str) -> Text {
  var reader = csv.line_reader_with(csv.Options { max_row_bytes: contents.size + 1 })
  var lines = List<Str>()
  for line in contents.split('\n') {
    is_row = reader.add_line("{line}\n") is :row
    if reader.is_mid_row() or (is_row and reader.row.any(cell => cell.has('\r'))) {
      fail csv.ParseError { line: reader.line, kind: :unclosed_quote }
    }

    is_blank = is_row and reader.row.all(cell => cell.trim_chars(spaces_and_tabs).is_empty())
    lines.push(if is_blank { "" } else { line })
  }

  lines.join("\n")
}

// The column that a heading was meant to name, or none if it's either right or not even close.
fn nearly_named_column(heading: Str) -> Text? {
  key = letters_and_digits(heading)
  column = try defaulted_columns.first_where(name => letters_and_digits(name) == key)
  if heading.trim_chars(spaces_and_tabs) == column { none } else { column }
}

fn letters_and_digits(heading: Str) -> List<u8> {
  heading.lower_ascii().bytes.filter(byte => byte is 'a'..='z' | '0'..='9')
}

fn decode<T: csv.Csv + Owned>(source: Str, allow_missing: [Str] = []) -> List<T> {
  header_rules = csv.HeaderRules { duplicate_names: :first }
  csv.decode_with<T>(
    source,
    csv.Options { header_rules, max_row_bytes: source.size },
    records: csv.RecordOptions { allow_missing, trim_cells: true },
  )
}
