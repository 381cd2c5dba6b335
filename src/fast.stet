// The fast mode, and the plain loop that it stands in for.
part of dispatcher

// Whether the frame neither overran nor started late, and so shed nothing.
pub fn Frame.is_quiet(self) -> Bool { @delay == 0 and @overrun == 0 }

// Dispatches frame by frame, and stops before the first that wouldn't be quiet, or else before the
// last of the stretch. It tries each frame on a copy to find out.
fn dispatch_quiet_frames(edit state: Dispatcher, timings: Timings) {
  var outcomes = outcome_buffer(state.schedule.table)
  while state.frame < timings.last {
    var trial = copy state
    if not trial.dispatch(timings, edit outcomes).is_quiet() { return }
    state = trial
  }
}

// Gets to the same state in one jump, however many frames that is.
pub fn skip_quiet_frames(edit state: Dispatcher, timings: Timings) {
  claim same as dispatch_quiet_frames
  claim never allocates
  claim never frees

  // The same again in terms of the rules, which doesn't depend on the plain loop returning.
  spec table = (old state).schedule.table
  claim state.schedule == old state.schedule
  claim old state.frame <= state.frame <= max(old state.frame, timings.last)
  claim state.state() == state_at(table, (old state).state(), timings, state.frame)
  claim every frame in old state.frame..state.frame {
    is_quiet_at(table, (old state).state(), timings, frame)
  }

  if state.delay > 0 or state.frame >= timings.last { return }
  next = state.schedule.first_overbooked(state.frame, timings.last)

  // Each of those frames starts on time and fits, so the plain loop only runs its tasks and moves
  // on.
  prove every n in 0..next - state.frame + 1 {
    identical(dispatch_quiet_frames.after(n).state, moved_to(state, state.frame + n))
  } by {
    prove if n > 0 {
      identical(dispatch_quiet_frames.after(n - 1).state, moved_to(state, state.frame + n - 1))
    }

    prove if n > 0 {
      full_budget(table, table.tasks_in(state.frame + n - 1)) <= table.minor
    }

    prove if n > 0 { dispatch_quiet_frames.reaches(n) }
    prove if n > 0 {
      dispatch_quiet_frames.after(n).state.frame == state.frame + n
    }

    prove if n > 0 {
      dispatch_quiet_frames.after(n).state.runs.by_task == runs_by(state, state.frame + n).by_task
    }
  }

  prove every end in state.frame..next + 1 {
    state_at(table, state.state(), timings, end).delay == 0
  } by {
    quiet_frames_only_run(state, timings, end)
  }

  proof quiet_frames_only_run(state, timings, next)
  proof listed_once_per_period(table, next)
  state.runs = proof_only(runs_by(state, next))
  state.frame = next
}

// The state at a later frame, if all of the frames until then are quiet.
spec fn moved_to(state: Dispatcher, frame: Count) -> Dispatcher {
  proof listed_once_per_period(state.schedule.table, frame)

  Dispatcher { ..state, frame, runs: proof_only(runs_by(state, frame)) }
}

spec fn runs_by(state: Dispatcher, frame: Int) -> Runs {
  ids = range_list(0, state.tallies.size)
  Runs {
    by_task: ids.map(id => times_listed(state.schedule.table, id, frame) - state.tallies[id].shed),
  }
}

// By the rules too, frames that start on time and fit only add to the count of runs.
proof fn quiet_frames_only_run(state: Dispatcher, timings: Timings, end: Int) {
  spec table = state.schedule.table

  require state.delay == 0, state.frame <= end <= timings.last
  require every frame in state.frame..end { not is_overbooked(table, frame % table.frames.size) }
  decreases end - state.frame

  claim state_at(table, state.state(), timings, end)
    == State { ..state.state(), frame: end, ran: runs_by(state, end).by_task }

  if end > state.frame {
    quiet_frames_only_run(state, timings, end - 1)
    before = state_at(table, state.state(), timings, end - 1)
    listed = listed_in(table, end - 1)
    took = times_taken(table, timings, end - 1)
    prove full_budget(table, listed) <= table.minor
    fitting_frame_loses_nothing(table, before.start(took))

    after = next_state(table, before, took)
    prove every id, runs in after.ran { runs == before.ran[id] + listed.count_of(id) }

    prove after.ran == runs_by(state, end).by_task
    prove after.shed == before.shed
    prove after.late == before.late
  }
}
