// The list of weather to plan for.
import csv
import system
import ./air { DryBulb, RelativeHumidity }
import ./units { Amount, Hours }

// A file can have a column even if it has no rows.
pub data WeatherFile { rows: List<Weather>, has_loads: Bool = false, has_hours: Bool = false }

pub data Weather {
  name: Text?,
  dry_bulb_c: DryBulb,
  humidity_percent: HumidityPercent,
  heat_load_kw: Amount? = none,  // in place of the plant's
  hours: RowHours = 1,
}

pub type RowHours = Hours where 0 <= it <= 1_000_000, "must be from 0 to 1,000,000"

// Some files give 60% as 0.6. Read as a percent, that would overstate what the towers can do.
pub type HumidityPercent = RelativeHumidity
  where it == 0.0 or it >= 1.0, "looks like a fraction, but must be a percent, such as 60 for 0.6"

Weather is csv.Csv

// Weather reads a blank load as none, and so as the plant's. This refuses it.
data RequiredLoad { heat_load_kw: Amount }

RequiredLoad is csv.Csv

// Weather's columns, and what happens if a file lacks one.
table Column       | if_missing: IfMissing {
  name             | :left_blank
  dry_bulb_c       | :refused
  humidity_percent | :refused
  heat_load_kw     | :defaulted
  hours            | :defaulted
}

type IfMissing = refused | left_blank | defaulted

// Other columns may share a name, and a row may be of any length. The reader's own limit is 1 MiB.
const csv_options = csv.Options {
  header_rules: csv.HeaderRules { duplicate_names: :first },
  max_row_bytes: system.no_limit,
}

pub data MisspelledHeading { line: Size, column: Int, spelling: Text }

pub MisspelledHeading is Shown {
  fn text(self) -> Text {
    "column {@column}'s heading must be spelled exactly \"{@spelling}\", on line {@line}"
  }
}

// The order of these steps decides which fault a file is refused for, if it has several.
pub fn from_csv(contents: Str) -> WeatherFile {
  text = one_row_per_line(contents)
  columns = read_header(text)
  rows = decode<Weather>(text)

  // Only a bad file is read again, so that a blank load is refused as any other blank number is.
  has_loads = columns.has(:heat_load_kw)
  if has_loads and rows.any(row => row.heat_load_kw is none) { _ = decode<RequiredLoad>(text) }

  WeatherFile { rows, has_loads, has_hours: columns.has(:hours) }
}

// Returns the same lines, with each blank row emptied, so that `decode` skips it but counts its
// line. CSV lets a quoted cell run over several lines. That's refused, since two ditto marks would
// swallow a row. Any other fault is left for the later steps to report.
fn one_row_per_line(contents: Str) -> Text {
  var reader = csv.line_reader_with(csv_options)
  var lines = List<Str>()
  for line in contents.split('\n') {
    is_row = reader.add_line("{line}\n") is :row
    if reader.is_mid_row() or (is_row and reader.row.any(cell => cell.has('\r'))) {
      fail csv.ParseError { line: reader.line, kind: :unclosed_quote }
    }

    is_blank = is_row and reader.row.all(cell => unpadded(cell).is_empty())
    lines.push(if is_blank { "" } else { line })
  }

  lines.join("\n")
}

// Checks the first row, and returns the columns that it names.
fn read_header(text: Str) -> List<Column> {
  var header = csv.reader(text, ',')
  _ = header.next()
  for at, heading in header.row {
    if Column.all.first_where(column => column.is_misspelled_as(heading)) is some(meant) {
      fail MisspelledHeading { line: header.line, column: at + 1, spelling: meant.name }
    }
  }

  if Column.all.any(column => column.is_repeated_in(header.row)) {
    fail csv.ParseError { line: header.line, kind: :duplicate_column }
  }

  header.row.filter_map(heading => Column.from_name(unpadded(heading)))
}

fn decode<T: csv.Csv + Owned>(text: Str) -> List<T> {
  optional = Column.all.filter(column => column.if_missing != :refused)
  allow_missing = optional.map(column => column.name)
  records = csv.RecordOptions { allow_missing, trim_cells: true }
  csv.decode_with<T>(text, csv_options, records: records)
}

// Only a column with a default is checked, since that would silently take its place.
fn Column.is_misspelled_as(self, heading: Str) -> Bool {
  @if_missing == :defaulted
    and letters_and_digits(heading) == letters_and_digits(@name)
    and unpadded(heading) != @name
}

// This is wider than `unpadded` by form feeds. A heading that's padded with one names no column,
// but it looks the same, so nobody could tell which of the two was used.
fn Column.is_repeated_in(self, headings: [Text]) -> Bool {
  headings.count(heading => heading.trim() == @name) > 1
}

// A cell or a heading as `trim_cells` leaves it.
fn unpadded(cell: Str) -> Str { cell.trim_chars(spaces_and_tabs) }

const spaces_and_tabs = ascii_set(" \t")

fn letters_and_digits(heading: Str) -> List<u8> {
  heading.lower_ascii().bytes.filter(byte => byte is 'a'..='z' | '0'..='9')
}
