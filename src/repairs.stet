// Lists the lamps that are most worth repairing.
import ./board { Lamp, Spot }
import ./cost { Cost }
import ./font { Font }
import ./frame { Placed }
import ./plan { Outcome, Plan }

// The costs are those of the best layout, once the repairs that are listed earlier have been made.
pub data Repair { spot: Spot, fault: Lamp, cost_before: Cost, after: Outcome }

// Each lamp is the one that helps most after those before it, so two lamps that would mend the same
// letter aren't both listed for that. When none helps, the next is a stray light that's far from
// the text.
pub fn most_worthwhile(take plan: Plan, limit: Size) -> List<Repair> {
  var repairs = List<Repair>()
  while repairs.size < limit {
    spot = (plan.best_repair() else stray_light(plan)) else break
    (fault, cost_before) = (plan.board.rows[spot.y][spot.x], plan.least_cost())
    plan.repair(spot)
    repairs.push(Repair { spot, fault, cost_before, after: plan.outcome() })
  }

  repairs
}

// Of the stuck-on lamps in the message's columns, returns the one that's nearest to the letters of
// some phase that doesn't hide it.
fn stray_light(plan: Plan) -> Spot? {
  layout = plan.best_layout() else panic("some repair always helps an unreadable layout")
  font = plan.fonts[layout.font]
  var strays = List<(Spot, Int)>()
  for y, row in plan.board.rows {
    for x, lamp in row {
      if lamp is not :stuck_on or not plan.board.columns.has(x) { continue }
      for letters in layout.phases {
        if letters.any(letter => letter.lights(font, x, y)) { continue }
        strays.push((Spot { x, y }, distance_to_text(Spot { x, y }, font, letters)))
      }
    }
  }

  strays.min_by(((_, distance)) => distance).map(((spot, _)) => spot)
}

// Counts the columns and rows between a lamp and the nearest letter's box.
fn distance_to_text(spot: Spot, font: Font, letters: [Placed]) -> Int {
  distances = letters.map(letter => {
    x = spot.x.clamp(letter.left, letter.right(font) - 1)
    y = spot.y.clamp(letter.top, letter.top + font.height - 1)
    (spot.x - x).abs() + (spot.y - y).abs()
  })

  distances.min() else panic("a message has letters")
}
