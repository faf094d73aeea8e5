// The building's heat load, and the equipment that removes it.
import json { Json }
import ./air
import ./chiller { Chillers }
import ./tower { Bank, Duty, Towers }
import ./units { Amount, Celsius, WaterTemperature, degrees }

pub data Plant { load_kw: Amount, bank: Bank, chillers: Chillers, exchanger: Exchanger? }

// A heat exchanger, by which tower water can cool the building's water without the chillers.
pub data Exchanger {
  supply_c: WaterTemperature,  // the water that the building needs
  return_c: WaterTemperature,  // the water that it sends back
  approach_c: Approach,        // how much colder tower water has to be, to take the entire load
} where supply_c < return_c, "must have supply_c below return_c"

pub type Approach = Celsius where 0 <= it <= 70, "must be from 0 to 70"

data PlantFile {
  heat_load_kw: Amount,
  elevation_m: air.Elevation = 0.0,
  towers: Towers,
  chillers: Chillers,
  heat_exchanger: Exchanger?,
}

PlantFile is Json

// An unknown name is refused, so that a misspelled limit can't silently take its default.
pub fn Plant.from_json(source: [u8]) -> Plant {
  file = json.decode_strict<PlantFile>(source)
  Plant {
    load_kw: file.heat_load_kw,
    bank: Bank(file.towers, air.pressure_at(file.elevation_m)),
    chillers: file.chillers,
    exchanger: file.heat_exchanger,
  }
}

// The same plant with another load, if one is given.
pub fn Plant.at_load(self, load_kw: Amount?) -> Plant {
  Plant { ..self, load_kw: load_kw else @load_kw }
}

// Whether tower water at this temperature takes the entire load from the building. It has to be
// colder than the building's water at both ends of the exchanger, and it warms on its way through.
// This states the rule for the claims, so it shares no helper or constant with the code below.
pub spec fn Plant.is_cooled_by(self, cold_water: Celsius) -> Bool {
  exchanger = @exchanger else return false
  warming = @load_kw / (@bank.towers.water_l_s * 4.186)
  warmest_allowed = F64(exchanger.return_c.units - exchanger.approach_c.units) / 100.0
  cold_water.units + exchanger.approach_c.units <= exchanger.supply_c.units
    and (F64(cold_water.units) / 100.0 + warming).round_to(9) <= warmest_allowed
}

pub fn Plant.exchanger_takes_load(self, cold_water: WaterTemperature) -> Bool {
  claim result == @is_cooled_by(cold_water)

  exchanger = @exchanger else return false
  hot_water = @bank.hot_water(Duty { heat_kw: @load_kw, cold_water })
  cold_water <= exchanger.supply_c - exchanger.approach_c
    and hot_water <= degrees(exchanger.return_c - exchanger.approach_c)
}
