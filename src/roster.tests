import random
import ./drawn
import ./samples { at, hospital, period, shift, swap_to }

// Returns what's wrong with the sample roster after a change, or "" if nothing is.
fn problem_after(change: fn(edit Roster)) -> Text {
  var roster = hospital()
  change(edit roster)
  problem_in(json.encode(roster))
}

fn problem_in(source: Str) -> Text {
  _ = parse(source, at("09:00")) catch e { return "{e}" }
  ""
}

expect parse(json.encode(hospital()), at("09:00")) == hospital()

test "names and numbers are each used once" {
  expect problem_after(roster => roster.staff[1].name = "Ann") == "the name Ann is used twice"
  expect problem_after(roster => roster.roles[1].name = "Porter") == "the role Porter is used twice"
  number = each("100", "202", "400")
  expect problem_after(roster => roster.staff[0].handset = number)
    == "the number {number} is used twice"
}

test "the coordinator is named by a role, and not by a person or a number" {
  expect problem_after(roster => roster.coordinator = "Pharmacist") == ""
  name = each("Dee", "401", "pharmacist")
  expect problem_after(roster => roster.coordinator = name)
    == "the coordinator has to be a role, and there's none called {name}"
}

test "a coordinator that's no name at all is refused by that word" {
  value = each(`""`, `" "`, "401", `["Porter"]`)
  expect problem_in(`{"switchboard":"100","staff":[],"roles":[],"coordinator":` + value + "}")
    .contains("coordinator")
}

test "a fallback is any string of digits, and anything else is refused by that word" {
  expect problem_after(roster => roster.roles[0].fallback = each("555", "401", "400", "201", "100"))
    == ""

  value = each(`""`, `"55 5"`, `"+555"`, `"Pharmacist"`, "555", "null", "true", `["555"]`)
  expect problem_in(json.encode(hospital()).replace(`"400"`, `"400","fallback":` + value))
    .contains("fallback")
}

test "only qualified staff can be rostered" {
  expect problem_after(roster => roster.roles[0].qualified.push("Zed"))
    == "Porter: there's no Zed on the staff"

  unqualified = "Porter: it's rostered to Eve, who isn't listed as qualified"
  expect problem_after(roster => roster.roles[0].shifts[0].person = "Eve") == unqualified
  expect problem_after(roster => roster.roles[0].swaps.push(swap_to("Eve", "09:00", "10:00")))
    == unqualified
}

test "a shift or a swap may name anyone from the moment that it ends" {
  (end, is_over) = each(("09:00", true), ("09:01", false))
  name = each("Eve", "Zed")
  expect (problem_after(roster => roster.roles[0].shifts = [shift(name, "08:00", end)]) == "")
    == is_over
  expect (problem_after(roster => roster.roles[0].swaps = [swap_to(name, "08:00", end)]) == "")
    == is_over
}

test "a role has one shift and one swap at a time, in whatever order they're listed" {
  expect problem_after(roster => roster.roles[0].shifts.push(shift("Cy", "07:00", "08:00"))) == ""
  expect problem_after(roster => roster.roles[0].shifts.push(shift("Cy", "07:00", "08:01")))
    == "Porter: two shifts overlap at 2027-03-01T08:00:00.000Z"

  first = swap_to("Bob", "09:00", "11:00")
  second = swap_to("Cy", "10:00", "12:00")
  expect problem_after(roster => roster.roles[0].swaps = [second, first])
    == "Porter: two swaps overlap at 2027-03-01T10:00:00.000Z"
  expect problem_after(roster => roster.roles[0].swaps = [Swap { ..first, canceled: true }, second])
    == ""
  expect problem_after(roster => roster.roles[0].swaps = [first, first]).contains("the swap id")
}

test "a misspelled field, a bad number or a backward shift is refused" {
  good = json.encode(hospital())
  expect problem_in(good.replace(`"breaks"`, `"brakes"`)).ends_with("isn't allowed here")
  expect problem_in(good.replace(`"201"`, `"2 01"`)).contains("must be digits only")
  expect problem_in(good.replace("T12:00", "T07:00")).contains("must end after it starts")
  expect problem_in(good.first_bytes(good.size - 1)) != ""
}

test "a break includes its start and not its end" {
  ann = Person { name: "Ann", handset: "201", breaks: [period("10:00", "10:30")] }
  expect ["09:59", "10:00", "10:29", "10:30"].map(clock => ann.is_on_break(at(clock)))
    == [false, true, true, false]
}

test "an edited roster is accepted, and read as it was written, just if it's valid" (seed: u32) {
  var rng = random.new(seed)
  roster = drawn.roster_near(edit rng, at("09:00"))
  for _ in 0..20 {
    edited = drawn.carelessly_edited(roster, edit rng, at("09:30"))
    if drawn.is_valid(edited, at("09:30")) {
      expect parse(json.encode(edited), at("09:30")) == edited
    } else {
      expect parse(json.encode(edited), at("09:30")) fails Invalid { .. }
    }
  }
}
