// A slow model of questions, for tests. It tries every state that a small fleet could be in.
import ./amounts { Range }
import ./fleet { Reading, Turbine }
import ./query { Aggregate, Comparison, Condition, Query }

// A few thousandths around 0, so that ties and touching ranges are common.
pub type Small = Int where -2 <= it <= 2
pub type Sensor = power | wind
pub type SmallCost = Int where 0 <= it <= 5

// Each triple is a sensor's low end, true value and high end, in any order.
pub data Sketch { cost: SmallCost, power: [Small; 3], wind: [Small; 3]? }
pub type Sketches = List<Sketch> where it.size <= 5

// The same turbine, with each range narrowed to its true value.
pub fn Sketch.revealed(self) -> Sketch {
  Sketch { cost: @cost, power: middle_of(@power), wind: @wind.map(wind => middle_of(wind)) }
}

fn middle_of(triple: [Small; 3]) -> [Small; 3] { [triple.sorted()[1]; 3] }

pub data Question { aggregate: Aggregate, conditions: Conditions }
pub type Conditions = List<(Sensor, Comparison, Small)> where it.size <= 3

pub fn Question.query(self) -> Query {
  conditions = @conditions.map(((sensor, comparison, threshold)) => {
    Condition { sensor: sensor.name, comparison, threshold }
  })

  Query { aggregate: @aggregate, sensor: "power", conditions }
}

pub fn Question.text(self) -> Text {
  conditions = @conditions.map(((sensor, comparison, threshold)) => {
    "{sensor.name} {comparison.symbol} {decimal(threshold)}"
  })

  filter = if conditions.is_empty() { "" } else { " where {conditions.join(" and ")}" }
  "{@aggregate.name} power{filter}"
}

pub fn turbines_of(sketches: [Sketch]) -> List<Turbine> {
  List.filled_by(sketches.size, index => {
    sketch = sketches[index]
    var readings: Map<Text, Reading> = Map.of_pairs([("power", reading_of(sketch.power))])
    if sketch.wind is some(wind) { readings["wind"] = reading_of(wind) }
    Turbine { name: "T{index}", cost: sketch.cost, readings }
  })
}

fn reading_of(triple: [Small; 3]) -> Reading {
  sorted = triple.sorted()
  Reading { agreed: Range { low: sorted[0], high: sorted[2] } }
}

fn Question.passes(self, power: Int, wind: Int?) -> Bool {
  @conditions.all(((sensor, comparison, threshold)) => {
    value = if sensor is :power { power } else { wind else return false }
    match comparison {
      :at_most => value <= threshold
      :at_least => value >= threshold
      :below => value < threshold
      :above => value > threshold
    }
  })
}

// What the turbine gives in each state that its ranges allow: its power, or none if it's left out.
fn Question.outcomes(self, sketch: Sketch) -> List<Int?> {
  var winds: List<Int?> = [none]
  if sketch.wind is some(wind) { winds = span(wind).map(value => some(value)) }
  var outcomes = List<Int?>()
  for power in span(sketch.power) {
    for wind in winds {
      outcomes.push_unique(if @passes(power, wind) { power } else { none })
    }
  }

  outcomes
}

fn span(triple: [Small; 3]) -> List<Int> {
  sorted = triple.sorted()
  List.filled_by(sorted[2] - sorted[0] + 1, offset => sorted[0] + offset)
}

// Any average of five or fewer turbines is a whole number of sixtieths.
pub const parts = 60

// Every answer that the question could have, in sixtieths of a thousandth.
pub fn Question.answers(self, sketches: [Sketch]) -> List<Int?> {
  @worlds(sketches).map(values => @answer_for(values))
}

// Every list of values that the turbines could give between them.
fn Question.worlds(self, sketches: [Sketch]) -> List<List<Int>> {
  var worlds: List<List<Int>> = [[]]
  for sketch in sketches {
    var next = Set<List<Int>>()
    for outcome in @outcomes(sketch) {
      for world in worlds {
        next.add(if outcome is some(value) { (world + [value]).sorted() } else { world })
      }
    }

    worlds = next.keys()
  }

  worlds
}

fn Question.answer_for(self, values: [Int]) -> Int? {
  match @aggregate {
    :sum => values.sum() * parts
    :max => values.max().map(value => value * parts)
    :avg => if values.is_empty() { none } else { values.sum() * parts / values.size }
  }
}

// Whether the `others` could tell values that would make the answer precise without the `blocked`.
//
// For an average with an undecided turbine blocked, that's as hard as subset sum. So there it's
// enough if each such turbine could fit by itself, with all the rest at one level in the range.
pub fn Question.has_hope(self, blocked: [Sketch], others: [Sketch], tolerance: Int) -> Bool {
  hard = blocked.filter(each => @aggregate is :avg and @is_undecided(each))
  easy = blocked.filter(each => not hard.has(each))
  if not @fits(easy, @worlds(others + hard), tolerance) { return false }

  answers = @answers(blocked + others).filter_map(answer => answer)
  (some(low), some(high)) = (answers.min(), answers.max()) else return true
  count = (blocked + others).count(each => @outcomes(each).any(outcome => outcome is not none))
  (bottom, top) = (low.floor_div(parts), high.ceil_div(parts))
  levels = List.filled_by(top - bottom + 1, step => List.filled(count - 1, bottom + step))
  hard.all(each => @fits([each], levels, tolerance))
}

// For an average whose undecided turbines are all blocked, the narrowest width that any replies
// from the others could give, in sixtieths. It's none for another question, or if there's no
// answer.
pub fn Question.narrowest(self, sketches: [Sketch], is_blocked: [Bool]) -> Int? {
  (blocked, others) = split_blocked(sketches, is_blocked)
  if @aggregate is not :avg or others.any(each => @is_undecided(each)) { return none }
  worlds = @worlds(blocked)
  widths = @worlds(others).filter_map(told => {
    (low, high, _) = extent(worlds.map(world => @answer_for(world + told)))
    (try high) - (try low)
  })

  widths.min()
}

// A turbine is blocked if it can't be called, whether it's unreachable, skipped or too dear.
pub fn split_blocked(sketches: [Sketch], is_blocked: [Bool]) -> (List<Sketch>, List<Sketch>) {
  var blocked = List<Sketch>(), others = List<Sketch>()
  for at, sketch in sketches {
    if is_blocked[at] { blocked.push(sketch) } else { others.push(sketch) }
  }

  (blocked, others)
}

// Whether anything that the turbine at `index` could tell would move an end of the range, or settle
// whether there's an answer.
pub fn Question.may_be_affected(self, sketches: [Sketch], index: Size) -> Bool {
  before = extent(@answers(sketches))
  worlds = @worlds(sketches[..index] + sketches[index + 1..])
  @outcomes(sketches[index]).any(outcome => {
    told: List<Int> = if outcome is some(value) { [value] } else { [] }
    extent(worlds.map(world => @answer_for(world + told))) != before
  })
}

// The lowest answer, the highest, and whether there may be none.
pub fn extent(answers: [Int?]) -> (Int?, Int?, Bool) {
  numbers = answers.filter_map(answer => answer)
  (numbers.min(), numbers.max(), answers.has(none))
}

// Whether it's known in advance how much each call will narrow the range.
pub fn Question.has_price(self, sketches: [Sketch]) -> Bool {
  @aggregate is :sum or (@aggregate is :avg and not sketches.any(each => @is_undecided(each)))
}

// What the cheapest calls cost that would make the answer precise.
pub fn Question.least_price(self, known: [Sketch], is_blocked: [Bool], tolerance: Int) -> Int {
  call_sets(known, is_blocked)
      .filter(calls => is_precise(@answers(calls.known), tolerance))
      .map(calls => calls.cost)
      .min()
    else panic("some calls are enough")
}

// What some calls would cost, and what would then be known, if the turbines honor their bounds.
pub data CallSet { cost: Int, known: List<Sketch> }

pub fn CallSet.width(self, question: Question) -> Int {
  (some(low), some(high), _) = extent(question.answers(@known)) else panic("there's an answer")
  high - low
}

pub fn call_sets(known: [Sketch], is_blocked: [Bool]) -> List<CallSet> {
  var sets: List<CallSet> = [CallSet { cost: 0, known }]
  for at, sketch in known {
    if is_blocked[at] { continue }
    var more = copy sets
    for edit each in more {
      each.cost += sketch.cost
      each.known[at] = sketch.revealed()
    }

    sets.append(more)
  }

  sets
}

// Whether it's fair to blame this one of the `sketches` if it's skipped. It could give more than
// one thing to the question, and for a maximum, more than the answer is sure to reach.
pub fn Question.may_blame(self, sketch: Sketch, sketches: [Sketch]) -> Bool {
  outcomes = @outcomes(sketch)
  if outcomes.size == 1 { return false }
  (:max, (some(low), _, false)) = (@aggregate, extent(@answers(sketches))) else return true
  outcomes.any(outcome => outcome is some(value) and value * parts > low)
}

pub fn Question.is_undecided(self, sketch: Sketch) -> Bool {
  outcomes = @outcomes(sketch)
  outcomes.has(none) and outcomes.size > 1
}

// Whether the answer would be precise if the other turbines told any one of these lists of values.
fn Question.fits(self, blocked: [Sketch], tellings: [List<Int>], tolerance: Int) -> Bool {
  worlds = @worlds(blocked)
  tellings.any(told => is_precise(worlds.map(world => @answer_for(world + told)), tolerance))
}

// The indexes of the turbines that have the maximum, or tie for it, in some state.
pub fn Question.holders(self, sketches: [Sketch]) -> List<Int> {
  var holders = List<Int>()
  if @aggregate is not :max { return holders }
  for index, sketch in sketches {
    best = @outcomes(sketch).filter_map(outcome => outcome).max() else continue
    if sketches.all(other => @outcomes(other).any(outcome => (outcome else best) <= best)) {
      holders.push(index)
    }
  }

  holders
}

// Writes a small number of thousandths.
pub fn decimal(thousandths: Int) -> Text {
  if thousandths == 0 { return "0" }
  digits = thousandths.abs().zero_pad(3)
  "{if thousandths < 0 { "-" } else { "" }}0.{digits}".without_trailing_zeros()
}

pub fn is_precise(answers: [Int?], tolerance: Int) -> Bool {
  numbers = answers.filter_map(answer => answer)
  (some(low), some(high)) = (numbers.min(), numbers.max()) else return true
  not answers.has(none) and high - low <= tolerance * parts
}

// The lines that give a question's bounds, without any exact ends.
pub fn Question.printed_bounds(self, sketches: [Sketch], names: [Text]) -> Text {
  answers = @answers(sketches)
  numbers = answers.filter_map(answer => answer)
  (some(low), some(high)) =
    (numbers.min(), numbers.max()) else return "range: none, since no turbine passes the filter\n"

  var text = "range: {decimal(low.floor_div(parts))}..{decimal(high.ceil_div(parts))}"
  if answers.has(none) { text.add(", if any turbine passes the filter") }
  text.add("\nwidth: {decimal((high - low).ceil_div(parts))}\n")
  holders = @holders(sketches).map(index => names[index])
  if holders.is_empty() { text } else { "{text}turbine: {holders.join(" or ")}\n" }
}

pub fn without_exact_ends(text: Str) -> Text {
  (start, some(rest)) = text.cut_text(" (exactly ") else return text
  "{start}{rest.cut(')').1 else panic("the bracket is closed")}"
}
