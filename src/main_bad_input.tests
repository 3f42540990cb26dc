// Tests of the whole command, on the options and files that it refuses.
import ./main {
  farm, only_message, practice_file, run_keeping, run_on, run_with, three_neighbors, valley,
}

with main

// ---- Options

test "an effort that's out of range is refused" {
  expect run_with(["--effort", each("0", "1001"), "practice.json"]) == 2
    and Log.lines.any(line => line.contains("--effort"))
}

test "--moves is refused without --keep, or out of range" {
  expect run_with(["--moves", each("0", "1"), "practice.json"]) == 2
    and Log.lines.any(line => line.contains("--moves needs --keep"))
  expect run_keeping(valley(), "Week 1 Tue Far Lake", moves: each(-1, 1001)) == 2
    and Stdout.out == ""
}

// ---- The practice file

test "a missing file is reported" {
  expect run_with(["missing.json"]) == 2
  expect Log.lines == [`fish-vet: "missing.json": no such file or folder`]
}

test "a mistake in the file is reported with its place" {
  expect run_on(valley().replace(`"minutes": 45`, `"minutes": 0`)) == 2 and Stdout.out == ""
  expect Log.lines == [`fish-vet: practice.json: "sites[2].minutes": must be 1 to 1440`]
}

test "a first_stop that isn't true or false is refused" {
  value = each(`"yes"`, `"true"`, "1", "0", "null", "[]")
  practice = practice_file([farm("Alder", 0.0, 0.3, first_stop: true)])
  expect run_on(practice.replace("true", value)) == 2 and Stdout.out == ""
  expect only_message().contains("sites[0].first_stop")
}

test "a repeated name is reported" {
  expect run_on(valley().replace("Far Lake", "Mill Pond")) == 2
  expect Log.lines == ["fish-vet: practice.json: two sites are named Mill Pond"]
}

test "a name that's repeated with a hidden direction mark is reported" {
  expect run_on(valley().replace("Far Lake", `Mill Pond\u200e`)) == 2 and Stdout.out == ""
  expect only_message().contains("two sites are named Mill Pond")
}

test "a name that would be printed as nothing is blank" {
  expect run_on(valley().replace("Far Lake", `\u200e`)) == 2 and Stdout.out == ""
  expect Log.lines == [`fish-vet: practice.json: "sites[2].name": can't be blank`]
}

test "a clean site can't be named as if it were quarantined" {
  expect run_on(valley().replace("Mill Pond", "Mill Pond [Q]")) == 2 and Stdout.out == ""
  expect Log.lines == [
    `fish-vet: practice.json: "sites[0].name": can't have [Q] in it, which marks a quarantined site`,
  ]
}

test "one site can't be named as if it were two stops" {
  expect run_on(valley().replace("Far Lake", "Far Lake > Dam")) == 2 and Stdout.out == ""
  expect Log.lines == [
    `fish-vet: practice.json: "sites[2].name": can't have > as a word, which separates two stops`,
  ]
}

// ---- The kept calendar

test "a kept calendar that's missing or isn't UTF-8 is reported" {
  Fs.files["practice.json"] = valley().into_bytes()
  Fs.files["latin1.txt"] = concat(["Week 1 Tue M", [u8(0xfc)], "hle"])
  name = each("missing.txt", "latin1.txt")
  expect run_with(["--keep", name, "practice.json"]) == 2 and Stdout.out == ""
  expect only_message().contains(name)
}

test "a kept calendar with no rows is reported" {
  expect run_keeping(valley(), "My round\n") == 2 and Stdout.out == ""
  expect Log.lines
    == ["fish-vet: calendar.txt: no line begins with Week, so there's no calendar to keep"]
}

test "a malformed row is reported with its file and line" {
  practice = practice_file([farm("Alder", 0.0, 1.0), farm("Birch", 0.1, 1.1)])
  expect run_keeping(practice, "Week 1 Mon Alder\nWeek 5 Tue Birch\n") == 2 and Stdout.out == ""
  expect Log.lines == ["fish-vet: calendar.txt: line 2: expected Week and a number from 1 to 4"]
}

test "a second row for a day is reported with its line" {
  practice = practice_file([farm("Alder", 0.0, 1.0), farm("Birch", 0.1, 1.1)], ["mon"])
  expect run_keeping(practice, "Week 1 Mon Alder\n\nweek 1 MON Birch\n") == 2 and Stdout.out == ""
  expect Log.lines == ["fish-vet: calendar.txt: line 3: this day already has a row"]
}

test "sites that are joined by a > without its spaces are refused" {
  typed = "My round\r\nWeek 3 Tue Birch>Alder >cedar\r\n"
  expect run_keeping(practice_file(three_neighbors("monthly")), typed) == 2 and Stdout.out == ""
  expect Log.lines
    == ["fish-vet: calendar.txt: line 2: a > between two sites needs a space on each side"]
}

test "the second line of a wrapped row is refused" {
  typed = "Week 1 Mon Alder\nWeek 3 Tue Birch\n  > Cedar\n"
  expect run_keeping(practice_file(three_neighbors("monthly")), typed) == 2 and Stdout.out == ""
  expect Log.lines
    == ["fish-vet: calendar.txt: line 3: a line can't begin with >, so put each day on one line"]
}
