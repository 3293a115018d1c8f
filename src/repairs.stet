// Lists the lamps that are most worth repairing.
import ./board { Lamp, Spot }
import ./cost { Cost, Counted }
import ./font { Font }
import ./frame { Layout, Placed }
import ./plan { Outcome, Plan }

// The costs are those of the best layout, once the repairs that are listed earlier have been made.
pub data Repair { spot: Spot, fault: Lamp, cost_before: Cost, after: Outcome }

// Each lamp is the one that helps most after those before it, so two lamps that would mend the same
// letter aren't both listed for that. When none helps, the next is the stray light that's nearest
// to the text.
pub fn most_worthwhile(take plan: Plan, limit: Size) -> List<Repair> {
  var repairs = List<Repair>()
  while repairs.size < limit {
    cost_before = plan.least_cost()
    spot = next_repair(plan, cost_before) else break
    fault = plan.board.rows[spot.y][spot.x]
    plan.repair(spot)
    repairs.push(Repair { spot, fault, cost_before, after: plan.outcome() })
  }

  repairs
}

fn next_repair(plan: Plan, cost_now: Cost) -> Spot? {
  counted = Counted.of(cost_now) else return first_of_countless(plan)
  plan.best_repair(counted) else stray_light(plan)
}

// Of the stuck-on lamps in the message's columns, returns the one that's nearest to the letters of
// some phase that doesn't hide it.
fn stray_light(plan: Plan) -> Spot? {
  layout = plan.best_layout() else panic("some repair always helps an unreadable layout")
  nearest_fault(plan, layout, (x, lamp, is_drawn) => {
    lamp is :stuck_on and not is_drawn and plan.board.columns.has(x)
  })
}

// Repairs that are countless can't be ranked, so this works toward a healthy board's layout. Once
// no lamp shows wrong there, one that a letter hides may still spoil its neighbor.
fn first_of_countless(plan: Plan) -> Spot {
  layout = plan.layout_if_healthy()
  wrong = nearest_fault(plan, layout, (_, lamp, is_drawn) => lamp.is_lit(is_drawn) != is_drawn)
  (wrong else nearest_fault(plan, layout, (_, lamp, _) => lamp is :stuck_on))
    else panic("some fault spoils the layout")
}

// Returns the faulty lamp that's nearest to the letters of some phase in which it counts. That's
// asked of its column, its fault, and whether one of those letters is drawn on it.
fn nearest_fault(plan: Plan, layout: Layout, counts: fn(Int, Lamp, Bool) -> Bool) -> Spot? {
  font = plan.fonts[layout.font]
  var found = List<(Spot, Int)>()
  for y, row in plan.board.rows {
    for x, lamp in row {
      if lamp is :working { continue }
      for letters in layout.phases {
        if not counts(x, lamp, letters.any(letter => letter.lights(font, x, y))) { continue }
        found.push((Spot { x, y }, distance_to_text(Spot { x, y }, font, letters)))
      }
    }
  }

  found.min_by(((_, distance)) => distance).map(((spot, _)) => spot)
}

// Counts the columns and rows between a lamp and the nearest letter's box.
fn distance_to_text(spot: Spot, font: Font, letters: [Placed]) -> Int {
  distances = letters.map(letter => {
    x = spot.x.clamp(letter.left, letter.right(font) - 1)
    y = spot.y.clamp(letter.top, letter.top + font.height - 1)
    (spot.x - x).abs() + (spot.y - y).abs()
  })

  distances.min() else panic("a message has letters")
}
