// What `Dispatcher.dispatch` has to do, in the terms that its claims use, and why it does. `before`
// and `after` are the dispatcher on either side of the call.
part of dispatcher

// Each listed task runs, in order, unless the rules say that it's shed.
spec fn sheds_by_the_rules(table: Table, start: Start, outcomes: [Outcome]) -> Bool {
  every at, id in listed_in(table, start.frame) {
    outcomes.get(at) is some(outcome)
      and outcome.task == id
      and (outcome.fate is :shed) == is_shed(table, start, at)
  }
}

// A task that ran is given its own time, and how far past its period it ended by the clock.
spec fn times_by_the_rules(table: Table, start: Start, outcomes: [Outcome]) -> Bool {
  every at, id in listed_in(table, start.frame) {
    if outcomes.get(at)?.fate is some(:ran(time, late_by)) {
      start.took.get(id) == time and late_by == past_period(table, start, at)
    }
  }
}

// Frames follow each other, with none left out.
spec fn is_next_frame(before: Dispatcher, after: Dispatcher, frame: Frame) -> Bool {
  after.frame == before.frame + 1
    and after.schedule == before.schedule
    and frame == Frame { number: before.frame, delay: before.delay, overrun: after.delay }
}

// Whatever the rules say, a frame that starts on time runs all of its tasks.
spec fn runs_all_if_on_time(table: Table, start: Start, outcomes: [Outcome]) -> Bool {
  if start.delay == 0 {
    every at, _ in listed_in(table, start.frame) { outcomes.get(at)?.fate is some(:ran(_, _)) }
  }
}

// A late frame runs an optional task exactly when there's time left for both its budget and the
// critical budgets after it.
spec fn runs_what_fits_if_late(table: Table, start: Start, outcomes: [Outcome]) -> Bool {
  listed = listed_in(table, start.frame)
  if start.delay == 0 { return true }
  listed.size <= outcomes.size and every at, id in listed {
    left = table.minor - start.delay - time_used(outcomes[..at])
    task = table.tasks[id]
    needed = task.budget + critical_budget(table, listed[at + 1..])
    match outcomes[at].fate {
      :ran(_, _) => task.kind is :critical(_) or needed <= left
      :shed => needed > left
    }
  }
}

spec fn time_used(outcomes: [Outcome]) -> Int {
  outcomes.sum(outcome => if outcome.fate is :ran(took, _) { took } else { 0 })
}

// An overrun is always detected, and measured exactly.
spec fn records_overrun(before: Dispatcher, after: Dispatcher, start: Start) -> Bool {
  table = before.schedule.table
  overrun = max(clock_after(table, start, listed_in(table, start.frame).size) - table.minor, 0)
  after.delay == overrun
    and after.overruns == before.overruns + Int(overrun > 0)
    and after.worst_overrun == max(before.worst_overrun, overrun)
    and after.cause == if overrun > 0 and before.delay == 0 { before.frame } else { before.cause }
}

// Each run, each shed and each late finish is counted once, against its own task.
spec fn counts_each_fate(
  before: Dispatcher,
  after: Dispatcher,
  start: Start,
  outcomes: [Outcome],
) -> Bool {
  table = before.schedule.table
  count = listed_in(table, start.frame).size
  count <= outcomes.size
    and after.runs == before.runs.plus(outcomes[..count])
    and are_tallied(table, start, count, before.tallies, after.tallies)
}

// Whether the tallies have gained the sheds and late finishes of the frame's first `count` tasks.
spec fn are_tallied(
  table: Table,
  start: Start,
  count: Int,
  before: [Tally],
  after: [Tally],
) -> Bool {
  after.size == before.size and every id, tally in after {
    tally.shed == before[id].shed + times_shed(table, start, id, count)
      and tally.late == before[id].late + times_late(table, start, id, count)
  }
}

spec fn Runs.plus(self, outcomes: [Outcome]) -> Runs {
  Runs { by_task: range_list(0, @by_task.size).map(id => @by_task[id] + times_run(outcomes, id)) }
}

spec fn times_run(outcomes: [Outcome], id: Int) -> Int {
  outcomes.count(outcome => outcome.task == id and outcome.fate is :ran(_, _))
}

// Whatever their order, if the tasks that run keep to their budgets, a late frame recovers or wins
// back all of its spare time. So it doesn't fall further behind.
spec fn catches_up_if_late(table: Table, start: Start, overrun: Int) -> Bool {
  spare = table.minor - critical_budget(table, listed_in(table, start.frame))
  if start.delay > 0 and unshed_tasks_keep_budgets(table, start) {
    overrun <= max(start.delay - spare, 0) and overrun <= start.delay
  }
}

// A frame that starts on time loses nothing, if its budgets fit and no task exceeds its own.
spec fn loses_nothing_if_it_fits(before: Dispatcher, after: Dispatcher, start: Start) -> Bool {
  if fits_on_time(before.schedule.table, start) {
    after.delay == 0 and after.tallies == before.tallies
  }
}

// A frame that starts on time and takes its budgets is quiet just if they fit.
spec fn is_quiet_if_budgets_fit(
  table: Table,
  start: Start,
  stretch: Timings,
  frame: Frame,
) -> Bool {
  if start.delay == 0 and start.frame != stretch.last {
    frame.is_quiet() == (full_budget(table, listed_in(table, start.frame)) <= table.minor)
  }
}

// Whether the shedder has reserved just what it should, when `rest` are still to have their turns.
spec fn Shedder.is_ready_for(self, table: Table, delay: Int, rest: [TaskId]) -> Bool {
  match self {
    :on_time => delay == 0
    :late(reserved) => delay > 0 and reserved == critical_budget(table, rest)
  }
}

// What's true of any frame that has been run by the rules, which is all that `dispatch` needs.
proof fn follows_from_the_rules(before: Dispatcher, start: Start, outcomes: [Outcome]) {
  spec table = before.schedule.table
  spec listed = listed_in(table, start.frame)
  spec end = clock_after(table, start, listed.size)
  spec runs = before.runs.plus(outcomes[..listed.size]).by_task

  require start.frame == before.frame, start.delay == before.delay, listed.size <= outcomes.size
  require sheds_by_the_rules(table, start, outcomes), times_by_the_rules(table, start, outcomes)

  claim runs == next_state(table, before.state(), start.took).ran
  claim every id, count in runs {
    count + before.tallies[id].shed + times_shed(table, start, id, listed.size)
      == times_listed(table, id, start.frame + 1)
  }

  claim every id, count in runs { is_once_per_period(table, id, start.frame + 1, count) }
  claim runs_what_fits_if_late(table, start, outcomes)
  claim catches_up_if_late(table, start, max(end - table.minor, 0))
  claim if fits_on_time(table, start) or (start.delay == 0 and end <= table.minor) {
    loses_nothing(table, start)
  }

  claim if start.delay == 0 and start.took == full_times(table) {
    end == full_budget(table, listed)
  }

  outcomes_add_up(table, start, outcomes, listed.size)
  prove every id, count in runs {
    count
      == before.runs.by_task[id] + listed.count_of(id) - times_shed(table, start, id, listed.size)
  }

  listed_once_per_period(table, start.frame + 1)
  clock_at_budgets(table, start, listed.size)
  late_frame_catches_up(table, start, listed.size)
  fitting_frame_loses_nothing(table, start)
  prove every at in 0..listed.size {
    clock_after(table, start, at) == start.delay + time_used(outcomes[..at])
  } by {
    outcomes_add_up(table, start, outcomes, at)
  }

  prove every at in 0..listed.size { end > table.minor or past_period(table, start, at) == 0 } by {
    clock_never_goes_back(table, start, at + 1, listed.size)
  }
}

proof fn outcomes_add_up(table: Table, start: Start, outcomes: [Outcome], count: Int) {
  spec listed = listed_in(table, start.frame)

  require 0 <= count <= listed.size <= outcomes.size
  require sheds_by_the_rules(table, start, outcomes), times_by_the_rules(table, start, outcomes)
  decreases count

  claim clock_after(table, start, count) == start.delay + time_used(outcomes[..count])
  claim every id in 0..table.tasks.size {
    times_run(outcomes[..count], id)
      == listed[..count].count_of(id) - times_shed(table, start, id, count)
  }

  if count > 0 { outcomes_add_up(table, start, outcomes, count - 1) }
}
