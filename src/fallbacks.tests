import random { Rng }
import ./drawn { pick }
import ./model { line_that_rings }
import ./samples { at, hospital, period }
import ./steps { Chooser }
import ./tries { Tries }

const duty_numbers: List<Text> = ["400", "401", "402", "403"]
const other_lines: List<Text> = ["100", "555", "556"]

// Ann is free, Bob is on a break, and Cy's handset is lost. Any line but theirs may be forwarded.
fn tangle(edit rng: Rng) -> (Roster, Table) {
  lines = duty_numbers + other_lines + ["201", "202", "203"]
  var roster = hospital(), table = Table { revision: 0, forwards: Map() }
  roster.staff[1].breaks = [period("09:00", "10:00")]
  roster.roles = duty_numbers.map(number => {
    Role { name: number, number, fallback: pick(edit rng, lines), qualified: ["Ann", "Bob", "Cy"] }
  })

  for line in duty_numbers { table.forwards[line] = pick(edit rng, lines) }
  for line in other_lines {
    if rng.below(3) == 0 { table.forwards[line] = pick(edit rng, lines) }
  }

  (roster, table)
}

// Plans again after each change, as the forwarder does. Only the first role may have a person.
fn settle(roster: Roster, edit table: Table, is_ann_on_duty: Bool) {
  var planned = duty_numbers.map(number => Target { number, to: "100" })
  if is_ann_on_duty {
    planned[0] = Target { number: "400", to: "201", ground: :shift }
  }

  reachable = Set<Text>.of(["201", "202"])
  for _ in 0..20 {
    targets = Fallbacks { roster, table, reachable, now: at("09:00") }.applied_to(planned)
    tries = Tries.new()
    permit = Chooser { roster, table, targets, left_behind: [], tries }.next_step() else return
    table.forwards[permit.number] = permit.to
    model.expect_safe_change(roster, table.forwards, permit.number)
  }

  panic("the numbers never come to rest")
}

// This doesn't ask the model, which never forwards the switchboard.
test "from any tangle the numbers come to rest, and none is lost that the switchboard could take" (
  seed: u32,
) {
  var rng = random.new(seed)
  for _ in 0..100 {
    var (roster, table) = tangle(edit rng)
    settle(roster, edit table, is_ann_on_duty: rng.below(2) == 0)
    for number in duty_numbers {
      end = line_that_rings(table.forwards, number)
      if end is not none and end != "202" and end != "203" { continue }

      var moved = copy table.forwards
      moved[number] = "100"
      expect moved == table.forwards or line_that_rings(moved, number) is none
    }
  }
}
