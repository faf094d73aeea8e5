// The list of weather to plan for.
import csv
import ./air { DryBulb, RelativeHumidity }

pub data Weather { name: Text?, dry_bulb_c: DryBulb, humidity_percent: RelativeHumidity }

Weather is csv.Csv

pub fn from_csv(source: Str) -> List<Weather> {
  csv.decode<Weather>(source, ',', csv.RecordOptions { allow_missing: ["name"], trim_cells: true })
}
