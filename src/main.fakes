// Writes practice files, and runs the real main on them, with a fake disk.
import json
import system { FakeDisk, FakeEnv, FakeLog, FakeStdout }

with Env = FakeEnv.new(),
  Fs, Disk = FakeDisk.new(),
  Log = FakeLog.new(),
  Stdout, Console = FakeStdout.new()

// A practice at the equator, whose sites are given by `farm`.
pub fn practice_file(
  farms: [Text],
  workdays: [Text] = ["mon", "tue"],
  day_minutes: Int = 480,
) -> Text {
  """
    \{"home": \{"lat": 0, "lon": 0}, "speed_kmh": 60, "day_minutes": {day_minutes},
     "workdays": {json.encode(workdays)}, "sites": [{farms.join(", ")}]}
    """
}

pub fn farm(
  name: Str,
  lat: F64,
  lon: F64,
  visits: Str = "monthly",
  minutes: Int = 30,
  quarantined: Bool = false,
  first_stop: Bool = false,
) -> Text {
  """
    \{"name": "{name}", "at": \{"lat": {lat}, "lon": {lon}}, "visits": "{visits}",
     "minutes": {minutes}, "quarantined": {quarantined}, "first_stop": {first_stop}}
    """
}

// Each of these returns the exit code.
pub fn run_with(arguments: [Text]) -> u8 {
  Env.arguments = copy arguments
  main()
}

pub fn run_on(practice: Str) -> u8 {
  Fs.files["practice.json"] = copy practice.bytes
  run_with(["practice.json"])
}

pub fn run_keeping(practice: Str, calendar: Str, moves: Int? = none) -> u8 {
  Fs.files["practice.json"] = copy practice.bytes
  Fs.files["calendar.txt"] = copy calendar.bytes
  var arguments: List<Text> = ["--keep", "calendar.txt", "practice.json"]
  if moves is some(limit) { arguments.push("--moves={limit}") }
  run_with(arguments)
}

// The one line that the command wrote to standard error.
pub fn only_message() -> Text {
  [line] = Log.lines else panic("expected one message")
  line
}

// ---- Practices that several files use

// Two distant neighbors, and a pond near home.
pub fn valley(day_minutes: Int = 480) -> Text {
  farms: List<Text> = [
    farm("Mill Pond", 0.0, -0.1, "weekly"),
    farm("Far Hatchery", 0.0, 1.0, "twice_monthly", minutes: 60, quarantined: true),
    farm("Far Lake", 0.0, 1.1, minutes: 45),
  ]
  practice_file(farms, ["tue", "thu"], day_minutes)
}

pub fn three_neighbors(visits: Str) -> List<Text> {
  [
    farm("Alder", 0.0, 1.0, visits),
    farm("Birch", 0.1, 1.1, visits),
    farm("Cedar", 0.25, 1.05, visits),
  ]
}

pub fn one_long_visit() -> Text {
  practice_file([farm("Alder", 0.0, 1.0, minutes: 257), farm("Birch", 0.0, -0.1)], ["mon"])
}
