// A plain model of a farm as time passes, for tests. It goes through every tick and every turbine.
import ./model { Sensor, Sketch, SmallCost, decimal }

pub type Name = a | b | c
pub type Link = up | silent | down

// With so few values, turbines often leave their ranges. A range that moves stays within `Small`.
pub type Level = Int where -1 <= it <= 1
pub type Time = Int where 0 <= it <= 6

// A line of a script.
pub data Line { tick: Time, name: Name, link: Link, power: Level?, wind: Level? }

// A line of a fleet file. Each pair is a range's ends, in any order.
pub data Agreement { cost: SmallCost, power: (Level, Level), wind: (Level, Level) }

data Gauge { low: Int, high: Int, exact: Int? = none }
data Record { cost: SmallCost, gauges: [Gauge; 2] }

// `lines` is in order of time. A turbine is up, with values of 0, until a line says otherwise.
pub type Farm { lines: List<Line>, now: Int = 0, records: [Record?; 3] = [none, none, none] }

pub fn Farm.new(lines: [Line]) -> Farm { Farm { lines: lines.sorted_by(line => line.tick) } }

// The operator adds a line to the script, after the others of its tick.
pub fn Farm.add_line(edit self, line: Line) {
  @lines.push(line)
  @lines.sort_by(each => each.tick)
}

pub fn Farm.tick(self) -> Int { @now }
pub fn Farm.names(self) -> List<Name> { Name.all.filter(name => @records[Int(name)] is not none) }

pub fn Farm.link(self, name: Name) -> Link {
  @lines.last_where(line => line.name == name and line.tick <= @now)?.link else :up
}

fn Farm.value(self, name: Name, sensor: Sensor) -> Int {
  var value = 0
  for line in @lines {
    given = if sensor is :power { line.power } else { line.wind }
    if line.name == name and line.tick <= @now { value = given else value }
  }

  value
}

fn Farm.record(self, name: Name) -> Record { @records[Int(name)] else panic("it's loaded") }

// The whole script, past and future, for the turbines that are loaded.
pub fn Farm.script(self) -> Text {
  var text = @names().map(name => "0 {name.name} power=0 wind=0\n").join("")
  for line in @lines {
    if not @names().has(line.name) { continue }
    text.add("{line.tick} {line.name.name} {line.link.name}")
    if line.power is some(power) { text.add(" power={decimal(power)}") }
    if line.wind is some(wind) { text.add(" wind={decimal(wind)}") }
    text.add("\n")
  }

  text
}

fn Gauge.range(self) -> Text { "{decimal(@low)}..{decimal(@high)}" }

pub fn Farm.fleet_line(self, name: Name) -> Text {
  Record { cost, gauges } = @record(name)
  "{name.name} cost={cost} power={gauges[0].range()} wind={gauges[1].range()}\n"
}

// Returns a warning for each sensor whose range allowed some value that it no longer does.
pub fn Farm.load(edit self, name: Name, agreement: Agreement) -> Text {
  gauges = [gauge_of(agreement.power), gauge_of(agreement.wind)]
  before = replace(edit @records[Int(name)], Record { cost: agreement.cost, gauges }) else return ""
  var warnings = ""
  for sensor in Sensor.all {
    (had, has) = (before.gauges[Int(sensor)], gauges[Int(sensor)])
    if any value in had.low..=had.high { value < has.low or value > has.high } {
      warnings.add("warning: {name.name} had {sensor.name}={had.range()}, ")
      warnings.add("which is now {has.range()}\n")
    }
  }

  warnings
}

fn gauge_of(ends: (Level, Level)) -> Gauge {
  Gauge { low: min(ends.0, ends.1), high: max(ends.0, ends.1) }
}

pub fn Farm.remove(edit self, name: Name) { @records[Int(name)] = none }

// Takes in a value. If it was out of range, this returns the range as it was.
fn Farm.hear(edit self, name: Name, sensor: Sensor) -> Text? {
  value = @value(name, sensor)
  edit record = @records[Int(name)] else panic("it's loaded")
  edit gauge = record.gauges[Int(sensor)]
  gauge.exact = value
  if gauge.low <= value <= gauge.high { return none }
  broken = gauge.range()
  width = gauge.high - gauge.low
  gauge.low = value - width / 2
  gauge.high = gauge.low + width
  broken
}

// Returns the lines that tell of the reports.
pub fn Farm.advance(edit self, to: Int) -> List<Text> {
  var reports = List<Text>()
  loop {
    for name in @names().filter(each => @link(each) is :up) {
      for sensor in Sensor.all {
        value = @value(name, sensor)
        Gauge { low, high, .. } = @record(name).gauges[Int(sensor)]
        if low <= value <= high { continue }
        _ = @hear(name, sensor)
        reports.push(
          "tick {@now}: {name.name} reported {sensor.name}={decimal(value)}, "
            + "so its range is now {@record(name).gauges[Int(sensor)].range()}"
        )
      }
    }

    if @now == to { return reports }
    @now += 1
    for edit entry in @records {
      if edit entry is some(record) {
        for edit gauge in record.gauges { gauge.exact = none }
      }
    }
  }
}

// Each sensor that's stored as exact, but that the script now gives another value, in order of
// name. They come with the script's value, and then the stored one.
pub fn Farm.contradictions(self) -> List<(Name, Sensor, Int, Int)> {
  @names().flat_map(name => Sensor.all.filter_map(sensor => {
    exact = try @record(name).gauges[Int(sensor)].exact
    value = @value(name, sensor)
    if value == exact { none } else { (name, sensor, value, exact) }
  }))
}

// Returns the call's cost, and the lines that tell of it.
pub fn Farm.call(edit self, name: Name) -> (Int, Text) {
  cost = @record(name).cost
  if @link(name) is :down { return (cost, "called {name.name} for {cost}: no answer\n") }
  var text = "called {name.name} for {cost}\n"
  for sensor in Sensor.all {
    broken = @hear(name, sensor) else continue
    text.add("warning: {name.name} has {sensor.name}={decimal(@value(name, sensor))}, ")
    text.add("and never reported leaving {broken}\n")
  }

  (cost, text)
}

// What the shore knows of each turbine.
pub fn Farm.known(self) -> List<Sketch> {
  @names().map(name => {
    Record { cost, gauges } = @record(name)
    Sketch { cost, power: gauges[0].triple(), wind: gauges[1].triple() }
  })
}

fn Gauge.triple(self) -> [model.Small; 3] {
  if @exact is some(value) { [value, value, value] } else { [@low, @low, @high] }
}

// What each turbine is really doing.
pub fn Farm.real(self) -> List<Sketch> {
  @names().map(name => {
    (power, wind) = (model.Small(@value(name, :power)), model.Small(@value(name, :wind)))
    Sketch { cost: 0, power: [power; 3], wind: [wind; 3] }
  })
}
