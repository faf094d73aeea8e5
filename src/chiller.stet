// A set of like chillers: how many to run, and the power that they draw, from the maker's curves.
import ./units { Amount, Celsius, Count, Power, WaterTemperature, degrees }

pub data Chillers { count: Count, load_percent: PartLoads, curves: Curves }
  where curves.all(curve => curve.power_kw.size == load_percent.size),
    "must have a power_kw for each load_percent in every curve"

// What one chiller does when its condenser is fed water at this temperature.
pub data Curve {
  condenser_water_c: WaterTemperature,
  capacity_kw: Amount,
  power_kw: List<Amount>,  // at each load_percent of that capacity
}

pub type PartLoads = List<Amount>
  where is_rising(it) and it.last() == 100.0, "must rise, and end at 100"

pub type Curves = List<Curve>
  where it.size >= 2 and is_rising(temperatures(it)), "must be two or more, from cold to warm"

// So many chillers, and the power that they draw together.
pub data Stage { running: Count, power: Power }

// Whether so many chillers can carry the load with this condenser water. The curves are never
// extended, since they end where the chillers' own limits do. A part in a trillion is allowed for
// rounding, which could otherwise put a load that's exactly at their capacity above it.
pub spec fn Chillers.can_carry(self, load_kw: F64, water: Celsius, running: Count) -> Bool {
  running <= @count
    and @curves[0].condenser_water_c <= water <= @curves[@curves.size - 1].condenser_water_c
    and load_kw <= F64(running) * @capacity_kw(water) * (1.0 + 1e-12)
}

// Whether the stage carries the load, and no other number of chillers would with less power.
pub spec fn Chillers.draws_least(self, load_kw: F64, water: Celsius, stage: Stage) -> Bool {
  @can_carry(load_kw, water, stage.running)
    and stage.power == @power(load_kw, water, stage.running)
    and every running: Count {
      if @can_carry(load_kw, water, running) { stage.power <= @power(load_kw, water, running) }
    }
}

// The stage that carries the load with the least power, or none if no stage carries it. Of two that
// tie, the one with fewer chillers wins.
pub fn Chillers.best_stage(self, load_kw: F64, water: Celsius) -> Stage? {
  claim if result is some(best) { @draws_least(load_kw, water, best) }

  claim every running: Count {
    if @can_carry(load_kw, water, running) {
      result is some(best)
        and (best.power, best.running) <= (@power(load_kw, water, running), running)
    }
  }

  if water < @curves[0].condenser_water_c { return none }
  if water > @warmest_water() { return none }

  capacity_kw = @capacity_kw(water)
  room_for_rounding = 1.0 + 1e-12
  var best: Stage? = none
  for running in 1..@count + 1 {
    invariant if best is some(stage) {
      stage.running < running
        and @can_carry(load_kw, water, stage.running)
        and stage.power == @power(load_kw, water, stage.running)
    }

    invariant every fewer: Count {
      if fewer < running and @can_carry(load_kw, water, fewer) {
        best is some(stage)
          and (stage.power, stage.running) <= (@power(load_kw, water, fewer), fewer)
      }
    }

    if load_kw <= F64(running) * capacity_kw * room_for_rounding {
      power = @power(load_kw, water, running)
      if best is some(stage) and stage.power <= power { continue }
      best = Stage { running, power }
    }
  }

  best
}

// The power that so many chillers draw when they share the load equally.
pub fn Chillers.power(self, load_kw: F64, water: Celsius, running: Count) -> Power {
  percent = 100.0 * load_kw / (F64(running) * @capacity_kw(water))
  each_kw = @between_curves(water, curve => interpolate(@load_percent, curve.power_kw, percent))
  units.to_nearest_watt(F64(running) * each_kw)
}

pub fn Chillers.warmest_water(self) -> WaterTemperature {
  @curves[@curves.size - 1].condenser_water_c
}

fn Chillers.capacity_kw(self, water: Celsius) -> F64 {
  @between_curves(water, curve => curve.capacity_kw)
}

fn Chillers.between_curves(self, water: Celsius, value: fn(Curve) -> F64) -> F64 {
  interpolate(temperatures(@curves), @curves.map(value), degrees(water))
}

// Joins the points by straight lines, and is level beyond them. So below its lowest listed load, a
// chiller draws as much as it does there, as one does that can't unload any further.
fn interpolate(xs: [F64], ys: [F64], x: F64) -> F64 {
  above = xs.partition_point(point => point <= x)
  if above == 0 { return ys[0] }

  below = above - 1
  if above == xs.size { return ys[below] }
  ys[below] + (ys[above] - ys[below]) * (x - xs[below]) / (xs[above] - xs[below])
}

fn temperatures(curves: [Curve]) -> List<F64> {
  curves.map(curve => degrees(curve.condenser_water_c))
}

fn is_rising(values: [F64]) -> Bool {
  for at in 1..values.size {
    if values[at] <= values[at - 1] { return false }
  }

  true
}
