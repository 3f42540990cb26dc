// These tests run the real main, with a fake disk.
import system { FakeDisk, FakeEnv, FakeLog, FakeStdout }
import ./old_planner { OldPlanner }

with Env = FakeEnv.new(),
  Fs, Disk = FakeDisk.new(),
  Log = FakeLog.new(),
  Stdout, Console = FakeStdout.new()

// Two distant neighbors, and a pond near home.
const valley = """
  \{"home": \{"lat": 0, "lon": 0}, "speed_kmh": 60, "day_minutes": 480, "workdays": ["tue", "thu"],
   "sites": [
    \{"name": "Mill Pond", "at": \{"lat": 0, "lon": -0.1}, "visits": "weekly", "minutes": 30},
    \{"name": "Far Hatchery", "at": \{"lat": 0, "lon": 1}, "visits": "twice_monthly", "minutes": 60,
      "quarantined": true},
    \{"name": "Far Lake", "at": \{"lat": 0, "lon": 1.1}, "visits": "monthly", "minutes": 45}
  ]}
  """

fn run_on(source: Str) -> u8 {
  Fs.files["practice.json"] = copy source.bytes
  Env.arguments = ["practice.json"]
  main()
}

test "the calendar is printed" {
  expect run_on(valley) == 0
  expect Stdout.out == """
    Day         Driving  Length  Visits in order ([Q] is quarantined)
    Week 1 Tue   0h 24m  0h 54m  Mill Pond
    Week 1 Thu   3h 44m  4h 44m  Far Hatchery [Q]
    Week 2 Tue   0h 24m  0h 54m  Mill Pond
    Week 2 Thu   4h 06m  4h 51m  Far Lake
    Week 3 Tue   0h 24m  0h 54m  Mill Pond
    Week 3 Thu   3h 44m  4h 44m  Far Hatchery [Q]
    Week 4 Tue   0h 24m  0h 54m  Mill Pond

    """
}

test "a missing file is reported" {
  Env.arguments = ["missing.json"]
  expect main() == 2
  expect Log.lines == [`fish-vet: "missing.json": no such file or folder`]
}

test "a mistake in the file is reported with its place" {
  expect run_on(valley.replace("45", "0")) == 2 and Stdout.out == ""
  expect Log.lines == [`fish-vet: practice.json: "sites[2].minutes": must be 1 to 1440`]
}

test "a repeated name is reported" {
  expect run_on(valley.replace("Far Lake", "Mill Pond")) == 2
  expect Log.lines == ["fish-vet: practice.json: two sites are named Mill Pond"]
}

test "a name can't put control characters in the calendar" {
  expect run_on(valley.replace("Far Lake", `Far\u001b[2J\nLake`)) == 0
  expect Stdout.out.contains("Far\u{fffd}[2J\u{fffd}Lake")
}

test "a wrong answer from the old planner is reported" {
  OldPlanner.order_day.answer_next([])
  expect run_on(valley) == 3 and Stdout.out == ""
  expect Log.lines
    == ["fish-vet: the old planner failed: it changed a day's stops while ordering them"]
}
