// These tests run the real main, with a fake disk.
import system { FakeDisk, FakeEnv, FakeLog, FakeStdout }

with Env = FakeEnv.new(),
  Fs, Disk = FakeDisk.new(),
  Log = FakeLog.new(),
  Stdout, Console = FakeStdout.new()

// Two distant neighbors, and a pond near home.
const valley = """
  \{"home": \{"lat": 0, "lon": 0}, "speed_kmh": 60, "day_minutes": 480, "workdays": ["tue", "thu"],
   "sites": [
    \{"name": "Mill Pond", "at": \{"lat": 0, "lon": -0.1}, "visits": "weekly", "minutes": 30},
    \{"name": "Far Hatchery", "at": \{"lat": 0, "lon": 1}, "visits": "twice_monthly", "minutes": 60,
      "quarantined": true},
    \{"name": "Far Lake", "at": \{"lat": 0, "lon": 1.1}, "visits": "monthly", "minutes": 45}
  ]}
  """

fn run_on(source: Str) -> u8 {
  Fs.files["practice.json"] = copy source.bytes
  Env.arguments = ["practice.json"]
  main()
}

test "the month's visits are counted" {
  expect run_on(valley) == 0 and Stdout.out == "Visits a month: 7\n"
}

test "a missing file is reported" {
  Env.arguments = ["missing.json"]
  expect main() == 2
  expect Log.lines == [`fish-vet: "missing.json": no such file or folder`]
}

test "a mistake in the file is reported with its place" {
  expect run_on(valley.replace("45", "0")) == 2 and Stdout.out == ""
  expect Log.lines == [`fish-vet: practice.json: "sites[2].minutes": must be 1 to 1440`]
}

test "a repeated name is reported" {
  expect run_on(valley.replace("Far Lake", "Mill Pond")) == 2
  expect Log.lines == ["fish-vet: practice.json: two sites are named Mill Pond"]
}
