import sim

const plenty = 10_000_000

// Each pair is a budget and a period.
fn jobs_of(pairs: [(Int, Int)]) -> List<Job> {
  List.filled_by(pairs.size, id => Job { id, budget: pairs[id].0, period: pairs[id].1 })
}

// Expects the choices to be settled.
fn offsets_for(spare: [Micros], pairs: [(Int, Int)], max_steps: Int = plenty) -> List<Size> {
  placement = place(spare, jobs_of(pairs), max_steps)
  expect placement.is_preferred
  placement.spots.map(spot => spot.offset)
}

test "a job prefers the offset whose fullest frame is least full, and then the earliest" {
  expect offsets_for([9, 5, 4, 5], [(1, 2)]) == [1]
  expect offsets_for([5, 5, 5, 9], [(1, 2)]) == [0]
  expect offsets_for([5, 5, 5, 5], [(1, 2), (1, 4), (1, 4), (1, 4)]) == [0, 1, 3, 0]
}

test "a job passes over a choice that leaves no way for the rest" {
  expect offsets_for([12, 12], [(6, 2), (6, 2), (4, 2), (4, 2), (4, 2)]) == [0, 0, 1, 1, 1]
}

test "the job that's named is the first with no room, and not the first that had to move others" {
  expect offsets_for([4, 4], [(2, 2), (2, 2), (3, 2), (2, 2), (5, 2)]) fails NoRoom {
    job: Job { id: 3, .. },
  }
}

test "only a search uses steps" {
  expect offsets_for([4, 4], [(3, 2), (2, 2), (2, 2)], max_steps: 0) == [0, 1, 1]
  expect offsets_for([4, 4], [(2, 2), (2, 2), (3, 2)], max_steps: 0) fails GaveUp {}
}

test "the steps can't run out between finding room for the last job and taking it" {
  // That's 3 to begin, 12 to pick the job and 1 to look at its frame.
  var search = Search(1, max_steps: 16)
  expect search.find_way([4, 4], jobs_of([(3, 2)])) == [1, 4]
}

test "a job that's too long to fit beside those in every frame takes next to no search" {
  pairs = [(20, 1)] + List.filled(24, (10, 10)) + [(85, 100)]
  expect offsets_for(List.filled(100, Micros(100)), pairs, max_steps: 1000) fails NoRoom {
    job: Job { id: 25, .. },
  }
}

test "one long job too many is found by counting, and not by trying every order" {
  pairs = List.filled_by(21, n => (60 + n, 20))
  expect offsets_for(List.filled(20, Micros(100)), pairs, max_steps: 20_000) fails NoRoom {
    job: Job { id: 20, .. },
  }
}

test "counting allows for offsets that a single full frame spoils" {
  spare = List.filled_by(40, frame => Micros(if frame < 8 { 0 } else { 100 }))
  expect offsets_for(spare, List.filled_by(13, n => (60 + n, 20)), max_steps: 20_000) fails NoRoom {
    job: Job { id: 12, .. },
  }
}

test "short jobs leave a frame clear for a long one that chooses after them" {
  pairs = List.filled(30, (20, 10)) + [(90, 100)]
  offsets = offsets_for(List.filled(100, Micros(100)), pairs, max_steps: 2_000_000)
  expect not offsets[..30].has(9) and offsets[30] == 9
}

// Tries each choice in the order of preference, and returns the first offsets that place every job.
// `furthest` is the most jobs that it ever had in place.
fn plain_offsets(spare: [Int], jobs: [Job], done: [Int], edit furthest: Int) -> List<Int>? {
  furthest = max(furthest, done.size)
  job = jobs.get(done.size) else return copy done
  var choices = List<(Int, Int, List<Int>)>()
  for offset in 0..job.period {
    var left = copy spare, least = Int.max_value()
    for frame, edit time in left {
      if frame % job.period != offset { continue }
      time -= job.budget
      least = min(least, time)
    }

    if least >= 0 { choices.push((-least, offset, left)) }
  }

  for (_, offset, left) in choices.sorted() {
    if plain_offsets(left, jobs, done + [offset], edit furthest) is some(all) { return all }
  }

  none
}

test "the answer is that of a plain search through every choice" (is_even: Bool) {
  size = sim.one_of([2, 3, 4, 6, 12])
  spare = List.filled_by(size, _ => Micros(if is_even { 12 } else { 7 + Sim.below(6) }))
  periods = [1, 2, 2, 3, 3, 4, 4, 6].filter(period => size % period == 0)
  var pairs = List.filled_by(Sim.below(8), _ => (Sim.below(8), sim.one_of(periods)))
  if Sim.below(2) == 0 { pairs.sort() }  // The longest come last, where they upset most choices.

  var furthest = 0
  match plain_offsets(spare, jobs_of(pairs), [], edit furthest) {
    some(expected) => { expect offsets_for(spare, pairs) == expected }
    none => {
      _ = offsets_for(spare, pairs) catch NoRoom(no_room) {
        expect no_room.job.id == furthest
        return
      }

      panic("there's no way to place them")
    }
  }
}

test "wherever the steps run out, jobs that a way was found for get spots that fit" (seed: u8) {
  size = sim.one_of([2, 4, 6, 12])
  spare = List.filled_by(size, _ => Micros(10 + Sim.below(3)))
  periods = [1, 2, 2, 3, 4, 6].filter(period => size % period == 0)
  var pairs = List.filled_by(4 + Sim.below(6), _ => (1 + Sim.below(7), sim.one_of(periods)))
  pairs.sort()
  jobs = jobs_of(pairs)
  for steps in Int(seed % 16)..1500 by 16 {
    var search = Search(jobs.size, steps)
    find_first_way(edit search, spare, jobs) catch _ { continue }
    placement = place(spare, jobs, steps)
    offsets = placement.spots.map(spot => spot.offset)
    if placement.is_preferred { expect offsets == offsets_for(spare, pairs) }
    for frame, time in spare {
      expect jobs.sum(job => if frame % job.period == offsets[job.id] { job.budget } else { 0 })
        <= time
    }
  }
}

// Returns the fewest steps with which `is_done` is true. More steps must never make it false.
fn fewest_steps(is_done: fn(Count) -> Bool) -> Count {
  var low: Count = 0, high: Count = plenty
  while low < high {
    middle = (low + high) / 2
    if is_done(middle) { high = middle } else { low = middle + 1 }
  }

  low
}

// Returns the steps that it takes to find a way or that there's none, and to settle every choice.
fn steps_for(spare: [Micros], pairs: [(Int, Int)]) -> (Count, Count) {
  jobs = jobs_of(pairs)
  to_answer = fewest_steps(steps => {
    _ = place(spare, jobs, steps) catch e { return e is NoRoom(_) }
    true
  })

  to_settle = fewest_steps(steps => {
    placement = place(spare, jobs, steps) catch e { return e is NoRoom(_) }
    placement.is_preferred
  })

  (to_answer, to_settle)
}

// A change to any of these counts would change what `plan` prints for some draft.
test "a search takes just as many steps as it always has" {
  expect steps_for([12, 12], [(6, 2), (6, 2), (4, 2), (4, 2), (4, 2)]) == (1002, 1184)
  expect steps_for(List.filled(20, Micros(100)), List.filled_by(21, n => (60 + n, 20)))
    == (1976, 1976)
  expect steps_for(List.filled(20, Micros(100)), List.filled(12, (20, 4)) + [(90, 20)])
    == (556, 3267)

  // Even budgets can't fill odd frames, and the search starts again many times before it can tell.
  even = List.filled_by(11, n => (2 * (100 + n * n * n), 2))
  expect steps_for([4125, 4125], even) == (142_760, 142_760)
}
