import random
import ./audit
import ./board { Board }
import ./font { Font, Shape }
import ./message { Message }
import ./helpers {
  board_of, random_board, random_font, tiny_font, with_random_gaps, message_of, kept_to,
  with_random_columns, wide_font, with_dead_columns, small_board, two_fonts,
}

fn spots_for(message: Str, rows: Str, limit: Size = 9) -> List<(Int, Int)> {
  plan = Plan.new(board_of(rows), [tiny_font()], message_of(message))
  most_worthwhile(plan, limit).map(repair => (repair.spot.x, repair.spot.y))
}

// The T is in columns 9 to 11, and the other phase's letters go from 1 to 19.
fn stray_columns(typed: Str, columns: [Int]) -> List<Int> {
  var worn = Board.healthy(21, 3)
  for x in columns { worn.rows[0][x] = :stuck_on }
  listed = most_worthwhile(Plan.new(worn, [tiny_font()], message_of(typed)), 9)
  expect listed.all(repair => repair.after.cost == repair.cost_before)
  listed.map(repair => repair.spot.x)
}

// Its A is a hollow box of 64 by 64, and each other letter is solid but for one lamp.
fn giant_font() -> Font {
  shapes = List.filled_by(26, i => {
    rows = List.filled_by(64, y => List.filled_by(64, x => {
      if i == 0 { x is 0 | 63 or y is 0 | 63 } else { (x, y) != (i, 1) }
    }))

    Shape { letter: Char(u8(65 + i)), is_alternate: false, width: 64, rows }
  })

  Font { ..tiny_font(), height: 64, letter_gap: font.Gap { least: 1, usual: 1, most: 1 }, shapes }
}

fn fresh_cost(board: Board, fonts: [Font], message: Message) -> Cost {
  Plan.new(board, fonts, message).least_cost()
}

// The plain version repairs each faulty lamp in turn, and searches again from the start.
fn plain_best_repair(board: Board, fonts: [Font], message: Message) -> Spot? {
  var best: Spot? = none, least = fresh_cost(board, fonts, message)
  for y in 0..board.height() {
    for spot in board.faults_in_row(y) {
      var repaired = copy board
      repaired.repair(spot)
      total = fresh_cost(repaired, fonts, message)
      if total < least { (best, least) = (spot, total) }
    }
  }

  best
}

fn expect_best_repairs(seed: u64, has_random_gaps: Bool) {
  var rng = random.new(seed)
  var fonts = two_fonts(edit rng)
  if has_random_gaps {
    for edit font in fonts { font = with_random_gaps(edit rng, font) }
  }

  board = small_board(edit rng, 40)
  expect_best_repairs_on(board, fonts, message_of(["AB", "A B", "AB C", "B CA B"][rng.below(4)]))
}

fn expect_best_repairs_on(take board: Board, fonts: [Font], message: Message) {
  plan = Plan.new(board, fonts, message) catch _ { return }
  listed = most_worthwhile(plan, board.width * board.height())
  expect audit.repairs_hold(board, fonts, message, plan.outcome(), listed)
  for repair in listed {
    expect repair.fault is not :working and repair.fault == board.rows[repair.spot.y][repair.spot.x]
    expect repair.cost_before == fresh_cost(board, fonts, message)
    match plain_best_repair(board, fonts, message) {
      some(spot) => expect repair.spot == spot
      none => expect repair.fault is :stuck_on and repair.after.cost == repair.cost_before
    }

    board.repair(repair.spot)
    expect repair.after.cost == fresh_cost(board, fonts, message)
  }

  expect cost.is_readable(fresh_cost(board, fonts, message))
  expect plain_best_repair(board, fonts, message) is none
}

// Lamps that lower the cost.

test "the lamp that spoils a letter comes first, and one that no letter needs isn't listed" {
  expect spots_for("O", "x.. .xx ...") == [(2, 1), (0, 0)]
  expect spots_for("O", "x.. .xx ...", 1) == [(2, 1)]
  expect spots_for("O", "x.. .xx ...", 0) == []
}

test "of two lamps that would each make room for a letter, only one is listed" {
  expect spots_for("O", "... ..x ... xxx xxx ... ..x ...").size == 1
}

test "the best lamp is found, though repairing it with its neighbor would cut the letter" {
  font = Font.parse("""
    name tail
    letter-gap 1 1 1
    word-gap 2 2 2
    line-gap 1 1
    letters A
    #..######
    .#.######
    ..#######
    """)

  worn = board_of("x...xx... .x....... ..x......")
  plan = Plan.new(worn, [font], message_of("A"))
  expect plan.best_repair(plan.least_cost()) == Spot { x: 4, y: 0 }
  expect_best_repairs_on(worn, [font], message_of("A"))
}

test "the best repair may be one that saves a phase, though no letter is near it" {
  // Each O fits in the top rows. The dead lamp at the right would make a lower one a C.
  plan = Plan.new(board_of("... ... ... ... ... ..x ..."), [tiny_font()], message_of("O|O", 2))
  [repair] = most_worthwhile(plan, 9) else panic("there's one fault")
  expect repair.cost_before == 100 and repair.after.cost == 0
  expect repair.after.layout.map(layout => layout.phases.size) == 1
}

test "a lamp outside the message's columns is listed if it stops the message from being shown" {
  worn = kept_to(board_of("*.... *.... ....."), 1, 4)
  [repair] = most_worthwhile(Plan.new(worn, [tiny_font()], message_of("O")), 9)
    else panic("one lamp is enough, and the other is then only a stray light")
  expect repair.spot == Spot { x: 0, y: 0 }
  expect not cost.is_readable(repair.cost_before) and repair.after.cost == 0
}

// Stray lights.

test "stray lights come last, and a hidden stuck-on lamp isn't listed" {
  expect spots_for("I", "* . * . x . .") == [(0, 4), (0, 0)]
  expect spots_for("I", "* . . . . . *", 1) == [(0, 0)]
}

test "the stray light that's nearest to the text comes first" {
  expect spots_for("I", "* . . . . . . * .") == [(0, 7), (0, 0)]
}

test "a stray light's distance counts columns on both sides, and a tie goes to reading order" {
  // The I is in column 5, and these lamps are beyond its margins.
  expect spots_for("I", "*........*. ........... ...........") == [(9, 0), (0, 0)]
  expect spots_for("I", ".*.......*. ........... ...........") == [(1, 0), (9, 0)]
  expect spots_for("I", ".........*. .*......... ...........") == [(9, 0), (1, 1)]
}

test "a stray light is listed only if it's inside the message's columns" {
  var worn = kept_to(Board.healthy(7, 7), 2, 5)
  worn.rows[0].fill(:stuck_on)
  listed = most_worthwhile(Plan.new(worn, [tiny_font()], message_of("O")), 9)
  expect listed.map(repair => repair.spot.x) == [2, 3, 4]
}

test "a lamp is stray if any phase doesn't hide it, and is as near as those phases' text" {
  typed = each("T||TTTTT", "TTTTT||T")
  expect stray_columns(typed, [10]) == []
  expect stray_columns(typed, [1, 10, 17]) == [17, 1]
}

test "a lamp that no phase hides is as near as the nearest phase's text" {
  // The lamp in column 0 is 1 from the long phase, and 2 rows above it. The other is 4 rows away.
  var worn = Board.healthy(21, 11)
  (worn.rows[0][10], worn.rows[2][0]) = (:stuck_on, :stuck_on)
  plan = Plan.new(worn, [tiny_font()], message_of(each("T||TTTTT", "TTTTT||T")))
  expect most_worthwhile(plan, 9).map(repair => repair.spot.x) == [0, 10]
}

test "repairing a stray light can make another repair worthwhile" {
  // The I keeps a row below the center until both of these lamps are out.
  (worn, message) = (board_of("... *.* ... ... ... ... ..."), message_of("I"))
  listed = most_worthwhile(Plan.new(worn, [tiny_font()], message), 9)
  expect listed.map(repair => repair.cost_before - repair.after.cost) == [0, 2]
  expect_best_repairs_on(worn, [tiny_font()], message)
}

// Repairs that are too many to count.

test "countless repairs begin with the wrong lamps in a healthy board's letters" {
  set_time_limit(120s)
  var worn = Board.healthy(196, 64)
  for edit row in worn.rows { row.fill(:stuck_on) }
  (worn.rows[0][5], worn.rows[1][2]) = (:dead, :dead)
  (fonts, message) = ([giant_font()], message_of("AAA"))
  plan = Plan.new(worn, fonts, message)
  expect plan.least_cost() == cost.countless

  // The first A is in columns 1 to 64. It hides the top row, and has no use for the other dead
  // lamp.
  listed = most_worthwhile(plan, 2)
  expect listed.map(repair => repair.spot) == [Spot { x: 5, y: 0 }, Spot { x: 3, y: 1 }]
  expect audit.repairs_hold(worn, fonts, message, plan.outcome(), listed)
}

// Random cases, which are compared with the plain version.

test "each repair is the best there is, does what it says, and the list ends readable" (seed: u64) {
  set_time_limit(120s)
  expect_best_repairs(seed, each(false, true))
}

test "each repair is the best for wide letters, whose rivals reach well past them" (seed: u64) {
  set_time_limit(120s)
  var rng = random.new(seed)
  font = with_random_gaps(edit rng, random_font(edit rng, "AABCD", 9, 4 + rng.below(5)))
  board = random_board(edit rng, 18 + rng.below(14), 9 + rng.below(10), 1 + rng.below(8))
  expect_best_repairs_on(board, [font], message_of(["AB", "A B", "AB C"][rng.below(3)]))
}

test "each repair is the best where one at a letter's far side could cut it in two" (seed: u64) {
  set_time_limit(120s)
  var rng = random.new(seed)
  font = wide_font(edit rng, "AABC")
  board = with_dead_columns(edit rng, random_board(edit rng, 9 + rng.below(14), font.height, 10))
  expect_best_repairs_on(board, [font], message_of(["A", "B", "AB"][rng.below(3)]))
}

test "each repair is the best for a message with marks, whose phases may change" (seed: u64) {
  set_time_limit(120s)
  var rng = random.new(seed)
  fonts = two_fonts(edit rng)
  board = small_board(edit rng, 40)
  typed = ["A|B", "AB||C", "A~B|C", "A|B C|BA", "B|CA||B|A", "A|B|C|A|B"][rng.below(6)]
  expect_best_repairs_on(board, fonts, message_of(typed, each(2, 3)))
}

test "each repair is the best for a message that's kept to some columns" (seed: u64) {
  set_time_limit(120s)
  var rng = random.new(seed)
  fonts = two_fonts(edit rng, first_width: 5)
  whole = random_board(edit rng, 6 + rng.below(12), 3 + rng.below(6), rng.below(40))
  board = with_random_columns(edit rng, whole)
  expect_best_repairs_on(board, fonts, message_of(["A", "AB", "A B", "B||CA"][rng.below(4)]))
}
