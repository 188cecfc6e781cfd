// What the tests in commands/ share. They run the real main on a simulated machine.
import server/scenarios { CommandResult, run_command, write_file }

pub const farm = """
  # at tick 0
  A cost=1 power=100..110 bearing=60..70 wind=8..12
  B cost=5 power=200..240 bearing=65..80 wind=11..13
  C cost=2 power=300..330 bearing=40..50 wind=4..6

  """

pub const weather = """
  0 A power=104 bearing=62 wind=9
  0 B power=230 bearing=77 wind=12
  0 C power=301 bearing=45 wind=5
  1 A power=110
  2 A power=130
  3 B down
  4 C silent power=400
  5 B bearing=90
  6 B up

  """

pub const priced_farm = """
  A cost=1 power=3800..4200 bearing=60..68
  B cost=3 power=2000..2500 bearing=66..78
  C cost=4 power=4400..5000 bearing=70..82
  D cost=5 power=3000..3700 bearing=55..61
  E cost=6 power=1000..1800 bearing=50..58

  """

pub const priced_weather = """
  0 A down power=4000 bearing=63
  0 B power=2210 bearing=71
  0 C power=4730 bearing=79.5
  0 D power=3150 bearing=57
  0 E power=1500 bearing=52

  """

// Runs a test's commands on a machine that has no files yet.
pub fn with_machine(scene: fn()) { scenarios.run(main, autostart: false, scene) }

// The same, with the files `fleet` and `sea`, and the fleet loaded into the database `db`.
pub fn with_fleet(fleet: Str, sea: Str, scene: fn()) {
  with_machine(() => {
    write_file("fleet", fleet)
    write_file("sea", sea)
    count = fleet.count(" cost=")
    expect output_of("db load fleet") == "loaded {count.with_noun("turbine", "turbines")}\n"
    scene()
  })
}

// The same, for `farm` and `weather`. There's also a second fleet file, `more`.
pub fn with_farm(scene: fn()) {
  with_fleet(farm, weather, () => {
    write_file("more", "B cost=7 power=1..2\nAA cost=0 wind=0..0\n")
    scene()
  })
}

pub fn output_of(command: Str) -> Text {
  outcome = run_command(command)
  expect (outcome.exit_code, outcome.stderr) == (0, "")
  outcome.stdout
}

pub fn ask_total(within: Str) -> Text { "db ask sum power --within {within} --script sea" }

pub fn expect_answer(question: Str, exit_code: u8, stdout: Str) {
  expect run_command("db ask {question} --script sea") == CommandResult { exit_code, stdout }
}

pub fn refusal(message: Str) -> CommandResult {
  CommandResult { exit_code: 1, stderr: "ballpark: {message}\n" }
}

pub fn contradiction(turbine: Str, scripted: Str, tick: Int, stored: Str) -> CommandResult {
  refusal(
    "sea: {turbine} has {scripted} at tick {tick}, but {stored} is stored as exact: "
      + "a change belongs at a later tick"
  )
}

pub fn unknown_skip(name: Str) -> CommandResult {
  refusal("--skip: the database has no turbine called '{name}'")
}

// A line for each of the turbines from `prefix` 01 to `prefix` `count`.
pub fn numbered(prefix: Str, count: Int, rest: Str) -> Text {
  List.filled_by(count, at => "{prefix}{(at + 1).zero_pad(2)}{rest}\n").join("")
}
