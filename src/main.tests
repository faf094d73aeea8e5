// Runs the real main on a simulated machine. The tests in command/ use these helpers, and have a
// file for each subject.
import json
import server/scenarios { CommandResult }

const example_plant: Str = embed "../example/plant.json"
pub const example_weather: Str = embed "../example/weather.csv"
pub const example_year: Str = embed "../example/year.csv"
const readme: Str = embed "../README.md"
const example_output: Str = embed "../test/example.out"

// Runs a command line on a new machine, which has just the files "plant" and "weather".
pub fn run_on_files(arguments: Str, weather: Str, plant: Str = example_plant) -> CommandResult {
  var ran = CommandResult {}
  scenarios.run(main, autostart: false, files: [("plant", plant), ("weather", weather)], () => {
    ran = scenarios.run_command(arguments)
  })

  ran
}

// Each row has a name, a dry bulb and a humidity, and then any other `columns`.
pub fn run_with(
  rows: Str,
  options: Str = "",
  columns: Str = "",
  plant: Str = example_plant,
) -> CommandResult {
  header = "name,dry_bulb_c,humidity_percent,{columns}".trim_suffix(",")
  run_on_files("{options} plant weather", "{header}\n{rows}", plant)
}

// The example plant, with each field set to some JSON. A field's path has dots, as in
// "chillers.curves.0.capacity_kw". A slip in one can't leave the example as it was, since the
// command refuses a name that it doesn't know.
pub fn example_with(fields: [(Str, Str)]) -> Text {
  var plant = json.Tree.read_json(example_plant) else panic("the example is JSON")
  for (path, value) in fields {
    tree = json.Tree.read_json(value) else panic("the value isn't JSON")
    if not plant.put_at(path.split('.').list(), tree) { panic("the path leads nowhere") }
  }

  plant.json()
}

// All of the lines below the headings, without their padding. A Printout picks out a part.
pub fn body(ran: CommandResult) -> List<Text> {
  ran.stdout.lines()[2..].map(line => line.words().list().join(" "))
}

pub fn printed(lines: Str, exit_code: u8 = 0) -> CommandResult {
  CommandResult { exit_code, stdout: "{lines}\n" }
}

test "the example" with scenarios {
  expect run_on_files("plant weather", example_weather) == CommandResult { stdout: example_output }
}

test "README.md's examples run as shown" with scenarios {
  (options, file_name, contents) = each(
    ("", "weather.csv", example_weather),
    ("--fixed 27 ", "year.csv", example_year),
    ("--step 1 ", "weather.csv", example_weather),
  )
  ran = run_on_files("{options}plant weather", contents)
  command = "tmp/tower-setpoint {options}example/plant.json example/{file_name}"
  expect readme.contains("{command}\n\n```\n{ran.stdout}```")
}

test "a damaged plant file is refused or planned for, with no panic" (
  position: u16,
  new_byte: u8?,
) {
  var source = copy example_plant.bytes
  index = Int(position) % source.size
  if new_byte is some(byte) { source[index] = byte } else { _ = source.remove(index) }
  damaged = Plant.from_json(source) catch _ { return }
  weathers = weather.from_csv("dry_bulb_c,humidity_percent\n20,50\n")
  expect layout.text(Report(damaged, weathers)).contains("The towers can")
}
