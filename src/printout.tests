// Reads what the command prints by its headings, as a technician would. It shares nothing with the
// code that lays the text out.

pub type Printout {
  pub readonly rows: List<Row>,
  pub readonly notes: List<Text>,
  totals: Map<(Total, Side), Text>,
}

// A row of the first table. `text` is all of it, without the padding.
pub type Row { pub readonly text: Text, cells: Map<Column, Text> }

// Each heading's two lines are joined by a space.
pub table Column | heading: Str {
  air            | "Air °C"
  humidity       | "RH %"
  wet_bulb       | "Wet bulb °C"
  load           | "Load kW"
  time           | "Time h"
  setpoint       | "Setpoint °C"
  cells          | "Cells on"
  fans           | "Fans %"
  run            | "Run %"
  chillers       | "Chillers on"
  fan_kw         | "Fans kW"
  chiller_kw     | "Chillers kW"
  total_kw       | "Total kW"
  evaporation    | "Evap. m³/h"
  makeup         | "Makeup m³/h"
  alone          | "Towers alone"
  fixed_setpoint | "Fixed °C"
  fixed_kw       | "Fixed kW"
}

// The lines and the columns of the second table.
pub table Total      | label: Str {
  hours_met          | "Hours met"
  hours_not_met      | "Hours not met"
  hours_towers_alone | "Hours towers alone"
  fans_kwh           | "Fans kWh"
  chillers_kwh       | "Chillers kWh"
  total_kwh          | "Total kWh"
  makeup_m3          | "Makeup m³"
}

pub type Side = best | fixed | saved

// Blank lines part the rows from the notes, and the notes from any totals.
pub fn Printout.new(text: Str) -> Printout {
  parts = text.split_text("\n\n").map(part => part.lines())
  columns = read_columns(parts[0][0], parts[0][1])
  Printout {
    rows: parts[0][2..].map(line => read_row(columns, line)),
    notes: parts[1].map(note => "{note}"),
    totals: if parts.get(2) is some(lines) { read_totals(lines) } else { Map() },
  }
}

pub fn Printout.row_texts(self) -> List<Text> { @rows.map(row => row.text) }

pub fn Printout.total(self, line: Total, side: Side = :best) -> Text {
  @totals.get((line, side)) else panic("that total isn't printed")
}

pub fn Printout.total_number(self, line: Total, side: Side) -> F64 { to_number(@total(line, side)) }

pub fn Row.is_met(self) -> Bool { @cell(:setpoint) != "NONE" }

// As it's printed, with any mark.
pub fn Row.cell(self, column: Column) -> Text {
  @cells.get(column) else panic("the row has nothing in that column")
}

pub fn Row.cells_in(self, columns: [Column]) -> List<Text> { columns.map(column => @cell(column)) }

// Only the setpoint and the fan speed may have a mark, and each has its own.
pub fn Row.number(self, column: Column) -> F64 {
  cell = @cell(column)
  match column {
    :setpoint => to_number(cell.trim_prefix("!"))
    :fans => to_number(cell.trim_prefix("*"))
    else => to_number(cell)
  }
}

pub fn Row.count(self, column: Column) -> Int {
  @cell(column).to_int() else panic("it isn't a whole number")
}

pub fn Row.has_bypass_mark(self) -> Bool { @cell(:setpoint).starts_with("!") }

pub fn Row.has_slowest_mark(self) -> Bool { @cell(:fans).starts_with("*") }

pub fn Row.has_chillers(self) -> Bool { @cell(:chillers) != "off" }

// The columns that follow the weather's name.
fn read_columns(upper_line: Str, lower_line: Str) -> List<Column> {
  upper = upper_line.split_text("  ").filter(part => not part.is_blank())
  lower = lower_line.words().list()[1..]
  List.filled_by(upper.size, at => {
    Column.all.first_where(column => column.heading == "{upper[at].trim()} {lower[at]}")
      else panic("the heading is unknown")
  })
}

// A name may have any number of words, so the cells are counted from the end of the line. A row
// that isn't met ends at its setpoint.
fn read_row(columns: [Column], line: Str) -> Row {
  words = line.words().list()
  setpoint_at = columns.find(:setpoint) else panic("there's no column of setpoints")
  size = if line.ends_with("NONE") { setpoint_at + 1 } else { columns.size }
  var cells = Map<Column, Text>()
  for at, word in words[words.size - size..] { cells[columns[at]] = word }

  Row { text: words.join(" "), cells }
}

fn read_totals(lines: [Str]) -> Map<(Total, Side), Text> {
  sides = lines[0].trim_prefix("Totals").words().map(heading => {
    Side.from_name(heading.lower_ascii()) else panic("the heading is unknown")
  })

  var totals = Map<(Total, Side), Text>()
  for line in lines[1..] {
    total = Total.all.first_where(known => line.starts_with(known.label))
      else panic("the label is unknown")
    for at, word in line.trim_prefix(total.label).words().list() {
      totals[(total, sides[at])] = word
    }
  }

  totals
}

fn to_number(cell: Str) -> F64 { cell.to_float() else panic("it isn't a number") }
