// The audit has to pass what the search really says, and catch each way of getting it wrong.
import ./helpers { board_of, kept_to, tiny_font, message_of }
import ./plan { Plan }

const burnt = "xxx x.x ... xxx xxx xxx *xx"

fn plan_on(rows: Str) -> Plan {
  Plan.new(board_of(rows), [tiny_font()], message_of("O")) catch _ { panic("an O fits") }
}

fn holds_on(rows: Str, outcome: Outcome) -> Bool {
  outcome_holds(board_of(rows), [tiny_font()], message_of("O"), outcome)
}

test "an outcome is true only of a board that has it" {
  (shown, refused) = (plan_on("... ... ...").outcome(), plan_on("... ..x ...").outcome())
  expect holds_on("... ... ...", shown) and holds_on("... ..x ...", refused)
  expect not holds_on("... ... ...", refused)
  expect not holds_on("x.. ... ...", shown)
  expect not holds_on("... ..x ...", Outcome { ..shown, cost: each(10, refused.cost) })
  expect not holds_on("... ..x ...", Outcome { ..refused, cost: 10 })
}

test "a readable layout doesn't do if it spells something else" {
  outcome = plan_on("... ... ...").outcome()
  expect not outcome_holds(Board.healthy(3, 3), [tiny_font()], message_of("C"), outcome)
}

fn true_list() -> List<Repair> { repairs.most_worthwhile(plan_on(burnt), 9) }

fn list_holds(listed: [Repair]) -> Bool {
  repairs_hold(board_of(burnt), [tiny_font()], message_of("O"), plan_on(burnt).outcome(), listed)
}

test "a true list passes, with every kind of entry" {
  listed = true_list()
  expect list_holds(listed)
  expect listed[0].after.layout is none and listed[1].after.layout is not none
  expect listed.last() is some(last) and last.after.cost == last.cost_before
}

type Slip = other_lamp | other_fault | cost_before | cost_after | repeated | skipped

test "one slip in any entry is caught" {
  var listed = true_list()
  i = each(1..listed.size)
  match each(Slip.all) {
    :other_lamp => listed[i].spot = each(Spot { x: 1, y: 1 }, Spot { x: 1, y: 4 })
    :other_fault => listed[i].fault = if listed[i].fault is :dead { :stuck_on } else { :dead }
    :cost_before => listed[i].cost_before += 1
    :cost_after => listed[i].after.cost += 1
    :repeated => listed.insert(i, listed[i - 1])
    :skipped => _ = listed.remove(i - 1)
  }

  expect not list_holds(listed)
}

test "a repair that's enough can't be said not to be, or the other way around" {
  listed = true_list()
  too_modest = Repair { ..listed[1], after: Outcome { cost: cost.unreadable, layout: none } }
  expect not list_holds([listed[0], too_modest])
  expect not list_holds([Repair { ..listed[0], after: listed[1].after }])
}

test "a refused message's cost may stay the same only if it's countless, and a fault is gone" {
  same = Outcome { cost: each(cost.unreadable, cost.countless - 1, cost.countless), layout: none }
  repair = Repair { spot: Spot { x: 0, y: 0 }, fault: :dead, cost_before: same.cost, after: same }
  (worn, fonts, typed) = (board_of(burnt), [tiny_font()], message_of("O"))
  expect repairs_hold(worn, fonts, typed, same, [repair]) == (same.cost == cost.countless)
  expect not repairs_hold(worn, fonts, typed, same, [repair, repair])
}

test "a lamp that's dead, or hidden in a letter, isn't a stray light" {
  rows = "*.. ... ... xxx x.."
  start = plan_on(rows).outcome()
  (spot, fault) =
    each((Spot { x: 0, y: 0 }, board.Lamp.stuck_on), (Spot { x: 0, y: 4 }, board.Lamp.dead))
  repair = Repair { spot, fault, cost_before: start.cost, after: start }
  expect not repairs_hold(board_of(rows), [tiny_font()], message_of("O"), start, [repair])
}

test "with phases, a lamp is a stray light unless all of them hide it" {
  (x, is_stray) = each((0, true), (5, false))
  var worn = Board.healthy(11, 3)
  worn.rows[0][x] = :stuck_on
  (fonts, typed) = ([tiny_font()], message_of("TTT||T"))
  start = Plan.new(worn, fonts, typed).outcome()
  repair = Repair {
    spot: Spot { x, y: 0 },
    fault: :stuck_on,
    cost_before: start.cost,
    after: start,
  }

  expect repairs_hold(worn, fonts, typed, start, [repair]) == is_stray
}

test "a lamp that's outside the message's columns isn't a stray light" {
  (x, is_stray) = each((1, false), (2, true), (4, true), (5, false))
  var worn = kept_to(Board.healthy(7, 7), 2, 5)
  worn.rows[0][x] = :stuck_on
  (fonts, typed) = ([tiny_font()], message_of("O"))
  start = Plan.new(worn, fonts, typed).outcome()
  spot = Spot { x, y: 0 }
  repair = Repair { spot, fault: :stuck_on, cost_before: start.cost, after: start }
  expect repairs_hold(worn, fonts, typed, start, [repair]) == is_stray
}
