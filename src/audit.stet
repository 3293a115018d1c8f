// Checks what the search says about a board, and about each repair, before it's printed. It keeps
// its own copy of the board, and uses none of the bands that the search keeps up to date.
import ./board { Board, Spot }
import ./cost
import ./font { Font }
import ./frame
import ./message { Message }
import ./penalty
import ./plan { Outcome }
import ./readable { cannot_show, shows_message }
import ./refusal
import ./repairs { Repair }
import ./rules

// Whether the layout is readable and has this penalty, or if there's none, no layout is readable.
pub fn outcome_holds(board: Board, fonts: [Font], message: Message, outcome: Outcome) -> Bool {
  claim if result { is_true(outcome, board, fonts, message) }

  layout = outcome.layout else return not cost.is_readable(outcome.cost)
    and fonts.all(font => refusal.is_justified(board, font, message))

  cost.is_readable(outcome.cost)
    and rules.shows_message(board, fonts[layout.font], layout.phases, message)
    and penalty.total(board, fonts, layout) == outcome.cost
}

pub spec fn is_true(outcome: Outcome, board: Board, fonts: [Font], message: Message) -> Bool {
  layout = outcome.layout
    else return outcome.cost >= cost.unreadable
      and every font in fonts { cannot_show(board, font, message) }

  outcome.cost < cost.unreadable
    and fonts.get(layout.font) is some(font)
    and shows_message(board, font, layout.phases, message)
    and penalty.total(board, fonts, layout) == outcome.cost
}

// Whether making the repairs in order does what each of them says.
pub fn repairs_hold(
  board: Board,
  fonts: [Font],
  message: Message,
  start: Outcome,
  repairs: [Repair],
) -> Bool {
  claim if result { are_true(repairs, start, board, fonts, message) }

  var repaired = copy board
  for i, repair in repairs {
    invariant repaired == after_repairs(board, repairs[..i])

    before = if i == 0 { start } else { repairs[i - 1].after }
    if not is_worth_making(repaired, fonts, before, repair) { return false }
    repaired.repair(repair.spot)
    if not outcome_holds(repaired, fonts, message, repair.after) { return false }
  }

  true
}

fn is_worth_making(board: Board, fonts: [Font], before: Outcome, repair: Repair) -> Bool {
  claim if result { helps(repair, before, board, fonts) }

  Spot { x, y } = repair.spot
  if repair.fault is :working or board.rows[y][x] != repair.fault { return false }
  if repair.cost_before != before.cost { return false }
  if repair.after.cost != before.cost { return repair.after.cost < before.cost }
  layout = before.layout else return before.cost == cost.countless
  repair.fault is :stuck_on
    and board.columns.has(x)
    and not layout.phases.all(
      letters => letters.any(letter => letter.lights(fonts[layout.font], x, y))
    )
}

// Rule 6.
pub spec fn are_true(
  repairs: [Repair],
  start: Outcome,
  board: Board,
  fonts: [Font],
  message: Message,
) -> Bool {
  every i in 0..repairs.size { is_true_at(repairs, i, start, board, fonts, message) }
}

spec fn is_true_at(
  repairs: [Repair],
  i: Int,
  start: Outcome,
  board: Board,
  fonts: [Font],
  message: Message,
) -> Bool {
  repair = repairs.get(i) else return false
  before = if i == 0 { start } else { repairs[i - 1].after }
  helps(repair, before, after_repairs(board, repairs[..i]), fonts)
    and is_true(repair.after, after_repairs(board, repairs[..i + 1]), fonts, message)
}

// The lamp still has the fault that's listed. Its repair lowers the cost, or else the cost
// stays the same for one of two reasons. It's a stray light in the message's columns that no letter
// hides in some phase, or the repairs are countless, and all that shows is one fault fewer.
spec fn helps(repair: Repair, before: Outcome, board: Board, fonts: [Font]) -> Bool {
  (x, y) = (repair.spot.x, repair.spot.y)
  is_stray = repair.fault is :stuck_on
    and board.columns.first <= x < board.columns.end
    and before.layout is some(layout)
    and any letters in layout.phases {
      every letter in letters {
        fonts.get(layout.font) is some(font) and not frame.is_drawn_at(font, letter, x, y)
      }
    }

  repair.fault is not :working
    and board.rows.get(y) is some(row)
    and row.get(x) == repair.fault
    and repair.cost_before == before.cost
    and (repair.after.cost < before.cost
      or (repair.after.cost == before.cost and (is_stray or before.cost == cost.countless)))
}

spec fn after_repairs(board: Board, repairs: [Repair]) -> Board {
  last = repairs.last() else return board
  (before, spot) = (after_repairs(board, repairs[..repairs.size - 1]), last.spot)
  row = before.rows.get(spot.y) else return before
  if row.get(spot.x) is none { return before }
  Board { ..before, rows: before.rows.with_item_at(spot.y, row.with_item_at(spot.x, :working)) }
}
