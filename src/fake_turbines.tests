// Turbines that answer the executor's calls in tests, and ways to draw fleets of them.
import random
import ./amounts { Value }
import ./fleet { Turbine }
import ./ledger { Turbines }
import ./model { Question, Sketch, Small, turbines_of }
import ./query { Aggregate }

// A turbine that has no entry doesn't answer.
pub shared type FakeTurbines { pub states: Map<Text, Map<Text, Value>> = Map() }

pub FakeTurbines is Turbines {
  fn call(self, turbine: Str) -> Turbines.call {
    if @states.get(turbine) is some(state) { :answered(state) } else { :no_answer }
  }
}

with Turbines = FakeTurbines {}

// From now on this turbine answers, with the low end of each range as its real value.
pub fn put_online(turbine: Turbine) {
  var state = Map<Text, Value>()
  for sensor, reading in turbine.readings { state[sensor] = reading.agreed.low }
  Turbines.states[turbine.name] = state
}

// How a turbine departs from its sketch. It may have told some values earlier in this tick, and its
// real power and wind may be anywhere, whatever its bounds say.
pub data Quirks { is_down: Bool, told_power: Bool, told_wind: Bool, stray: (Small, Small)? }

pub const no_quirks = Quirks { is_down: false, told_power: false, told_wind: false, stray: none }

// What the shore knows before the question.
pub fn Quirks.stored(self, sketch: Sketch) -> Sketch {
  Sketch {
    cost: sketch.cost,
    power: if @told_power { sketch.revealed().power } else { sketch.power },
    wind: if @told_wind { sketch.revealed().wind } else { sketch.wind },
  }
}

pub fn Quirks.real(self, sketch: Sketch) -> Sketch {
  (power, wind) = @stray else return sketch.revealed()
  Sketch { cost: sketch.cost, power: [power; 3], wind: sketch.wind.map(_ => [wind; 3]) }
}

pub fn values_of(real: Sketch) -> Map<Text, Value> {
  var values: Map<Text, Value> = Map.of_pairs([("power", Value(real.power[1]))])
  if real.wind is some(wind) { values["wind"] = wind[1] }
  values
}

// Puts the turbines that aren't down online, and returns what the shore has stored.
pub fn set_up(sketches: [Sketch], quirks: [Quirks]) -> List<Turbine> {
  Turbines.states.clear()
  var turbines = turbines_of(sketches)
  for index, edit turbine in turbines {
    real = quirks[index].real(sketches[index])
    if not quirks[index].is_down { Turbines.states[turbine.name] = values_of(real) }
    for sensor, edit reading in turbine.readings {
      was_told = if sensor == "power" { quirks[index].told_power } else { quirks[index].told_wind }
      if was_told {
        reading.exact = values_of(sketches[index].revealed()).get(sensor)
      }
    }
  }

  turbines
}

pub fn names_of(turbines: [Turbine], is_chosen: [Bool]) -> Set<Text> {
  var names = Set<Text>()
  for index, turbine in turbines {
    if is_chosen[index] { names.add(turbine.name) }
  }

  names
}

// Generated values lean toward 0, which seldom leaves a budget a hard choice. These are even.
fn draw_small(edit rng: random.Rng) -> Small { rng.below(5) - 2 }

fn draw_triple(edit rng: random.Rng) -> [Small; 3] {
  [draw_small(edit rng), draw_small(edit rng), draw_small(edit rng)]
}

pub fn draw_sketch(edit rng: random.Rng) -> Sketch {
  Sketch { cost: rng.below(6), power: draw_triple(edit rng), wind: draw_triple(edit rng) }
}

pub fn draw_quirks(edit rng: random.Rng, may_stray: Bool) -> Quirks {
  strays = may_stray and rng.below(5) == 0
  Quirks {
    is_down: rng.below(5) == 0,
    told_power: rng.below(9) == 0,
    told_wind: rng.below(9) == 0,
    stray: if strays { (draw_small(edit rng), draw_small(edit rng)) } else { none },
  }
}

pub fn draw_question(edit rng: random.Rng) -> Question {
  var question = Question { aggregate: Aggregate.all[rng.below(3)], conditions: [] }
  if rng.below(3) > 0 { question.conditions = [(:wind, :above, rng.below(3) - 2)] }
  question
}

pub fn draw_farm(edit rng: random.Rng, may_stray: Bool) -> List<Turbine> {
  sketches = List.filled_by(10, _ => draw_sketch(edit rng))
  set_up(sketches, sketches.map(_ => draw_quirks(edit rng, may_stray)))
}

pub fn draw_skipped(edit rng: random.Rng, turbines: [Turbine]) -> Set<Text> {
  names_of(turbines, turbines.map(_ => rng.below(5) == 0))
}
