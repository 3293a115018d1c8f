// Divides a message's phrases among phases, by dynamic programming over the frames' costs.
import ./cost { Cost }
import ./font { Font }
import ./message { Mark, PhaseCount }
import ./stack { Lines }

// The mark before each word, where words that are tied count as one, and the most phases to use.
pub data Phasing { marks: List<Mark?>, limit: PhaseCount }

// Some phases, by the word that each ends before, and what they cost together.
pub data Division { ends: List<Int>, cost: Cost }

// Returns none if the board has no room for the message, at any cost. The cost is
// `cost.impossible` if it has, but no repairs would give a layout.
pub fn Phasing.best_division(self, lines: Lines, font: Font) -> Division? {
  word_count = @marks.size
  var frames = List.filled(word_count, List<Cost?>())  // by first word, once they're needed
  var starts: List<Division> = [Division { ends: [], cost: 0 }], best: Division? = none
  for _ in 0..@limit {
    // This is the best way to reach each word with one more phase.
    var reached = List<Division?>.filled(word_count + 1, none)
    for start in starts {
      if best is some(whole) and start.cost + cost.later_phase >= whole.cost { continue }
      first = start.ends.last() else 0
      if frames[first].is_empty() {
        frames[first] = lines.passage(first, @latest_end(first)).least_costs(font)
      }

      for size, found in frames[first] {
        end = first + size
        if found is some(frame_cost) and (end == word_count or @marks[end] is not none) {
          keep_better(edit reached[end], start.with_phase(end, frame_cost))
        }
      }
    }

    if reached[word_count] is some(whole) { keep_better(edit best, whole) }
    starts = reached[..word_count].filter_map(division => copy division)
  }

  best
}

// A phase that begins with a word has to end at the next `||`, if it hasn't already.
fn Phasing.latest_end(self, first: Int) -> Int {
  later = @marks[first + 1..]
  first + 1 + (later.find(:phase) else later.size)
}

fn Division.with_phase(self, end: Int, frame_cost: Cost) -> Division {
  extra = if @ends.is_empty() { 0 } else { cost.later_phase }
  Division { ends: @ends + [end], cost: min(@cost + frame_cost + extra, cost.impossible) }
}

fn keep_better(edit best: Division?, take other: Division) {
  if best is not some(kept) or is_better(other, kept) { best = other }
}

// A tie goes to fewer phases, then to the longer first phase, and then to the longer second.
fn is_better(a: Division, b: Division) -> Bool {
  if a.cost != b.cost { return a.cost < b.cost }
  if a.ends.size != b.ends.size { return a.ends.size < b.ends.size }
  a.ends > b.ends
}
