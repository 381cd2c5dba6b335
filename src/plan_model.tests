// Generates drafts, and has a model that says what plan should make of them. It tries every choice
// in turn, and shares no code with the program.
import sim
import ./model { Case, ModelTask, shown }

// Some of the tasks are kept, and not always at even spacing. Their periods are never broken.
pub fn any_draft() -> Case {
  size = sim.one_of([1, 2, 3, 4, 4, 6, 6, 12])
  unit = sim.one_of([1, 250, 1000, Int.max_value() / 144])
  longest = sim.one_of([4, 7, 10, 13])
  has_kept = Sim.below(2) == 0
  var tasks = List<ModelTask>(), frames = List.filled(size, List<Int>())
  for id in 0..Sim.below(8) {
    is_critical = Sim.below(2) == 0
    period = if is_critical or Sim.below(2) == 0 {
      size.gcd(sim.one_of([1, 2, 3, 4, 6, 12, 12]))
    } else {
      none
    }

    budget = unit * Sim.below(if period == 1 { 4 } else { longest + 1 })
    tasks.push(ModelTask { name: "t{id}", budget, is_critical, period })
    if not has_kept or Sim.below(3) > 0 { continue }
    for first in 0..size by (period else 1) {
      if period is none and Sim.below(2) == 0 { continue }
      edit frame = frames[first + Sim.below(period else 1)]
      frame.insert(Sim.below(frame.size + 1), id)
    }
  }

  Case { minor: 12 * unit, tasks, frames, length: 0, recorded: Map() }
}

pub type Answer = planned(Case) | refused(Text)

pub fn model_plan(draft: Case) -> Answer {
  size = draft.frames.size
  var needed = i128(0)
  for position, frame in draft.frames {
    if load(draft, frame) > draft.minor {
      return :refused("minor frame {position} is already overfull")
    }

    needed += load(draft, frame)
  }

  var turns = List<Int>()
  for id, task in draft.tasks {
    if draft.frames.any(frame => frame.has(id)) { continue }
    needed += i128(task.budget) * size / period_of(draft, id)
    turns.insert(turns.find_where(other => goes_before(draft, id, other)) else turns.size, id)
  }

  if needed > draft.minor * size {
    return :refused(
      "the tasks need {shown(needed)} of each {shown(draft.minor * size)} major frame"
    )
  }

  var furthest = 0
  placed = first_way(draft, turns, 0, edit furthest)
    else return :refused("no room for t{turns[furthest]} at even spacing")

  var planned = copy draft
  for position, edit frame in planned.frames {
    var next = frame.size
    while next > 0 and not draft.tasks[frame[next - 1]].is_critical { next -= 1 }
    for id, task in draft.tasks {
      if not turns.has(id) or not placed.frames[position].has(id) { continue }
      frame.insert(if task.is_critical { next } else { frame.size }, id)
      next += Int(task.is_critical)
    }
  }

  :planned(planned)
}

fn load(case: Case, frame: [Int]) -> i128 { frame.sum(id => i128(case.tasks[id].budget)) }

fn period_of(case: Case, id: Int) -> Int { case.tasks[id].period else case.frames.size }

fn goes_before(case: Case, a: Int, b: Int) -> Bool {
  if (period_of(case, a) == 1) != (period_of(case, b) == 1) { return period_of(case, a) == 1 }
  i128(case.tasks[a].budget) * period_of(case, b) > i128(case.tasks[b].budget) * period_of(case, a)
}

// `furthest` is the latest turn that was reached.
fn first_way(case: Case, turns: [Int], turn: Int, edit furthest: Int) -> Case? {
  furthest = max(furthest, turn)
  id = turns.get(turn) else return case
  var choices = List<(i128, Case)>()
  for offset in 0..period_of(case, id) {
    var chosen = copy case, fullest = i128(0)
    for position, edit frame in chosen.frames {
      if position % period_of(case, id) != offset { continue }
      frame.push(id)
      fullest = max(fullest, load(case, frame))
    }

    if fullest <= case.minor { choices.push((fullest, chosen)) }
  }

  for (_, chosen) in choices.sorted_by(choice => choice.0) {
    if first_way(chosen, turns, turn + 1, edit furthest) is some(way) { return way }
  }

  none
}
