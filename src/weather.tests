import random { Rng }

fn complaint(source: Str) -> Text {
  _ = from_csv(source) catch e { return "{e}" }
  "accepted"
}

test "the table of columns has just Weather's fields" {
  expect Column.all.map(column => "{column.name}") == csv.column_names<Weather>()
}

test "columns are found by name, and others are ignored" {
  expect from_csv("humidity_percent,wind,dry_bulb_c,name\r\n80, 3, -2.5, Fog\r\n").rows
    == [Weather { name: "Fog", dry_bulb_c: -2.5, humidity_percent: 80.0 }]
}

test "a station's file may repeat the name of a column that isn't used" {
  expect from_csv("dry_bulb_c,flag,humidity_percent,flag\n20,A,50,E\n").rows
    == [Weather { name: none, dry_bulb_c: 20.0, humidity_percent: 50.0 }]
}

type Position = Int where 0 <= it <= 10
type OtherName = Int where 0 <= it < 6

test "other columns make no difference, whatever their names and wherever they are" (
  others: List<(OtherName, Position)>,
) {
  other_names = ["flag", " flag", `"flag"`, "", " ", "dry_bulb_f"]
  var header: List<Text> = ["name", "dry_bulb_c", "humidity_percent"]
  var row: List<Text> = ["Fog", "3", "99"]
  for (name, position) in others {
    at = position % (header.size + 1)
    header.insert(at, other_names[name])
    row.insert(at, "7")
  }

  expect from_csv("{header.join(",")}\n{row.join(",")}\n").rows
    == [Weather { name: "Fog", dry_bulb_c: 3.0, humidity_percent: 99.0 }]
}

test "a column that's used can't be given twice" {
  (column, padding) = (each("name", "dry_bulb_c", "humidity_percent"), each("", " ", "\t"))
  start = each("", "\u{feff}")
  source = "{start}{column}{padding},name,dry_bulb_c,humidity_percent\n7,Fog,3,99\n"
  expect complaint(source) == "two columns have the same name, on line 1"
}

test "a heading that's padded with a form feed names no column, but counts as a repeat" {
  expect from_csv("name\u{c},dry_bulb_c,humidity_percent\nFog,3,99\n").rows[0].name is none
  expect complaint("name\u{c},name,dry_bulb_c,humidity_percent\n")
    == "two columns have the same name, on line 1"
}

test "the weather needn't be named" {
  expect from_csv("dry_bulb_c, humidity_percent\n20, 50\n").rows
    == [Weather { name: none, dry_bulb_c: 20.0, humidity_percent: 50.0 }]
}

test "a bad value is refused, with its line and column" {
  (row, message) = each(
    ("95,50", "dry_bulb_c: must be from -70 to 60, on line 3"),
    ("NaN,50", "dry_bulb_c: must be from -70 to 60, on line 3"),
    ("20,101", "humidity_percent: must be from 0 to 100, on line 3"),
    ("20,", "humidity_percent: is empty, but must be a number, on line 3"),
  )
  expect complaint("dry_bulb_c,humidity_percent\n20,50\n{row}\n") == message
}

test "a humidity between 0 and 1 is refused as a fraction" {
  humidity = each("0.6", " 0.60 ", "6e-1", "1e-300", "0.9999999999999999")
  expect complaint("dry_bulb_c,humidity_percent\n20,50\n\n15,{humidity}\n")
    == "humidity_percent: looks like a fraction, but must be a percent, such as 60 for 0.6, on line 4"
}

test "exactly 0 and 1 are still percents" {
  (cell, percent) = each(("0", 0.0), ("0.00", 0.0), ("1", 1.0), ("1.0", 1.0), ("1.01", 1.01))
  expect from_csv("dry_bulb_c,humidity_percent\n40,{cell}\n").rows[0].humidity_percent == percent
}

test "a load is read from its column, however the name is padded" {
  name = each("heat_load_kw", " heat_load_kw\t", `"heat_load_kw"`, "\u{feff}heat_load_kw")
  (cell, load_kw) = each(("0.001", 0.001), (" 1500.25 ", 1500.25), ("1e9", 1e9))
  file = from_csv("{name},dry_bulb_c,humidity_percent\n{cell},20,50\n,,\n")
  expect file.has_loads and file.rows.size == 1 and file.rows[0].heat_load_kw == load_kw
}

test "a blank or bad load is refused, with its line and column" {
  (cell, problem) = each(
    ("", "is empty, but must be a number"),
    (" ", "is empty, but must be a number"),
    ("lots", "must be a number"),
    ("0", "must be from 0.001 to 1,000,000,000"),
    ("NaN", "must be from 0.001 to 1,000,000,000"),
    ("1000000001", "must be from 0.001 to 1,000,000,000"),
  )
  expect complaint("dry_bulb_c,humidity_percent,heat_load_kw\n20,50,900\n20,50,{cell}\n")
    == "heat_load_kw: {problem}, on line 3"
}

test "a blank load's column is named as its heading is written" {
  expect complaint("dry_bulb_c, humidity_percent, heat_load_kw\n20, 50,\n")
    == " heat_load_kw: is empty, but must be a number, on line 2"
}

test "an optional column can't be given twice either" {
  column = each("heat_load_kw", "hours")
  expect complaint("{column},dry_bulb_c,humidity_percent, {column}\n7,3,99,7\n")
    == "two columns have the same name, on line 1"
}

test "a row is one hour, unless it says otherwise" {
  expect from_csv("dry_bulb_c,humidity_percent\n20,50\n").rows[0].hours == 1

  (cell, hundredths) = each(("0", 0), (" 0.01", 1), ("1.500", 150), ("1000000", 100_000_000))
  file = from_csv("dry_bulb_c,humidity_percent, hours\n20,50,{cell}\n")
  expect file.has_hours and file.rows[0].hours.units == hundredths
}

test "blank or bad hours are refused, with their line and column" {
  (cell, problem) = each(
    ("", "is empty, but must be a number with at most 2 decimal places"),
    ("1:30", "must be a number with at most 2 decimal places"),
    ("0.125", "must be a number with at most 2 decimal places"),
    ("-0.01", "must be from 0 to 1,000,000"),
    ("1000000.01", "must be from 0 to 1,000,000"),
  )
  expect complaint("dry_bulb_c,humidity_percent,hours\n20,50,1\n20,50,{cell}\n")
    == "hours: {problem}, on line 3"
}

fn one_of(edit rng: Rng, choices: [Str]) -> Text { choices[rng.below(choices.size)] }

// The same letters, in either case, among characters that are neither A to Z nor digits.
fn respelled(edit rng: Rng, column: Str) -> Text {
  fillers = [" ", "\t", "_", "-", "(", ",", "\u{b}", "\u{c}", "\u{a0}", "\u{feff}", "é", "²"]
  var heading = ""
  for at in 0..=column.size {
    if rng.chance(0.1) { heading += one_of(edit rng, fillers) }
    letter = column.slice(at, at + 1) else break
    if letter == "_" and rng.chance(0.2) { continue }
    heading += if rng.chance(0.1) { letter.upper_ascii() } else { letter }
  }

  heading
}

test "however a load's or a time's heading is written, it's used or refused, and never ignored" (
  seed: Int,
) {
  var rng = random.new(seed)
  column = each("heat_load_kw", "hours")
  heading = respelled(edit rng, column)
  last = each("note", column)
  source = "dry_bulb_c,\"{heading}\",humidity_percent,{last}\n3,7,99,8\n"
  if heading.trim_chars(ascii_set(" \t")) != column {
    expect complaint(source) == "column 2's heading must be spelled exactly \"{column}\", on line 1"
  } else if last != column {
    row = from_csv(source).rows[0]
    expect if column == "hours" { row.hours == 7 } else { row.heat_load_kw == 7.0 }
  } else {
    expect complaint(source) == "two columns have the same name, on line 1"
  }
}

test "only spaces and tabs may pad a heading, even in a file with no rows" {
  space = each("\u{a0}", "\u{b}", "\u{c}", "\u{200b}", "\u{feff}")
  expect complaint("\n{space}hours,dry_bulb_c,humidity_percent\n")
    == `column 1's heading must be spelled exactly "hours", on line 2`
}

test "a heading with other letters or digits is still ignored, and so is a nearly right name" {
  heading = each("Hour", "NAME", "hours2", "run_hours", "heat_load", "Dry Bulb (C)")
  expect from_csv("dry_bulb_c,humidity_percent,{heading}\n3,99,7\n")
    == from_csv("dry_bulb_c,humidity_percent\n3,99\n")
}

// What someone might type in a cell, and whether that ends on the line where it begins.
table Remark   | cell: Str         | is_closed: Bool {
  bare         | "est."            | true
  quoted       | `"fog, then sun"` | true
  quoted_ditto | `""""`            | true
  ditto        | `"`               | false
  padded_ditto | `" `              | false
  left_open    | `"5"" of snow`    | false
  two_lines    | "\"fog\nsun\""    | false
  lone_cr      | "\"fog\rsun\""    | false
}

test "each line gives one row, or else the first line with an open quote is named" (
  remarks: List<Remark>,
) {
  (column, ending, has_last_ending) = (each("name", "note"), each("\n", "\r\n"), each(true, false))
  var source = "dry_bulb_c,humidity_percent,hours,{column}"
  for at, remark in remarks { source += "{ending}20,50,{at},{remark.cell}" }
  if has_last_ending { source += ending }

  if remarks.find_where(remark => not remark.is_closed) is some(at) {
    expect complaint(source) == "a quote isn't closed, on line {at + 2}"
  } else {
    expect from_csv(source).rows.map(row => row.hours.units)
      == List.filled_by(remarks.size, at => 100 * at)
  }
}

test "a line break is refused in a heading, a number or an empty cell too" {
  (source, line) = each(
    ("dry_bulb_c,humidity_percent,\"\n20,50,\"\n", 1),
    ("\ndry_bulb_c,humidity_percent\n\"20\n\",50\n", 3),
    ("dry_bulb_c,humidity_percent\n\"\n\n\",\n", 2),
  )
  expect complaint(source) == "a quote isn't closed, on line {line}"
}

table BlankCell | cell: Str {
  empty         | ""
  space         | " "
  tabs          | "\t \t"
  quoted        | `""`
  quoted_space  | `" "`
}

test "blank rows anywhere change nothing that's read, but count as lines" (
  blanks: List<(List<BlankCell>, Position)>,
) {
  (start, ending) = (each("", "\u{feff}"), each("\n", "\r\n"))
  var lines: List<Text> = [
    "hours,name,dry_bulb_c,humidity_percent,heat_load_kw", "2,Fog,3,99,800", "5,,20,50,900",
  ]
  expected = from_csv(lines.join("\n"))
  for (cells, position) in blanks {
    lines.insert(position % (lines.size + 1), cells.map(blank => "{blank.cell}").join(","))
  }

  source = "{start}{lines.join(ending)}"
  expect from_csv(source) == expected

  at = lines.find("5,,20,50,900") else panic("no row was removed")
  expect complaint(source.replace("900", " "))
    == "heat_load_kw: is empty, but must be a number, on line {at + 1}"
}

test "a row with anything but spaces and tabs in any cell isn't skipped" {
  cell = each("x", "0", `","`, `""""`, "\u{a0}", "\u{c}", "\u{feff}")
  expect complaint("note,dry_bulb_c,humidity_percent\n{cell},,\n")
    == "dry_bulb_c: is empty, but must be a number, on line 2"
}

test "of several faults, an open quote is told first, then the header's, and a blank load last" {
  rows = "20,50,,1\n95,50,900,1\n"
  (last_heading, last_line, message) = each(
    ("Hours", `"`, "a quote isn't closed, on line 4"),
    ("Hours,name,name", "", `column 4's heading must be spelled exactly "hours", on line 1`),
    ("name,name", "", "two columns have the same name, on line 1"),
    ("hours", "20", "dry_bulb_c: must be from -70 to 60, on line 3"),
  )
  expect complaint("dry_bulb_c,humidity_percent,heat_load_kw,{last_heading}\n{rows}{last_line}")
    == message
}

test "a row may be longer than the CSV reader's usual limit of a mebibyte" {
  name = "x".repeat(1_100_000)
  expect from_csv("name,dry_bulb_c,humidity_percent\n{name},3,99").rows[0].name == name
}
