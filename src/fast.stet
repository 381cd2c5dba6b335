// The fast mode, and the plain loop that it stands in for.
part of dispatcher

// Whether the frame neither overran nor started late, and so shed nothing.
pub fn Frame.is_quiet(self) -> Bool { @started_late == 0 and @overrun == 0 }

// Dispatches frame by frame, and stops before the first that wouldn't be quiet, or else before the
// last of the stretch. It tries each frame on a copy to find out.
fn dispatch_quiet_frames(edit state: Dispatcher, timings: Timings) {
  var outcomes = outcome_buffer(state.schedule.table)
  while state.frame < timings.last {
    var trial = copy state
    if not trial.dispatch(timings, edit outcomes).is_quiet() { return }
    state = trial
  }
}

// Gets to the same state in one jump, however many frames that is.
pub fn skip_quiet_frames(edit state: Dispatcher, timings: Timings) {
  claim same as dispatch_quiet_frames
  claim never allocates
  claim never frees

  if state.lateness > 0 or state.frame >= timings.last { return }
  next = state.schedule.first_overbooked(state.frame, timings.last)

  // Each of those frames starts on time and fits, so the plain loop changes only the frame number.
  spec table = state.schedule.table
  prove every n in 0..next - state.frame + 1 {
    identical(dispatch_quiet_frames.after(n).state, moved_to(state, state.frame + n))
  } by {
    prove if n > 0 {
      identical(dispatch_quiet_frames.after(n - 1).state, moved_to(state, state.frame + n - 1))
    }

    prove if n > 0 {
      full_budget(table, table.tasks_in(state.frame + n - 1)) <= table.minor
    }

    prove if n > 0 { dispatch_quiet_frames.reaches(n) }
    prove if n > 0 {
      dispatch_quiet_frames.after(n).state.frame == state.frame + n
    }

    prove if n > 0 {
      dispatch_quiet_frames.after(n).state.runs.by_task == runs_by(state, state.frame + n).by_task
    }
  }

  proof listed_once_per_period(table, next)
  state.runs = proof_only(runs_by(state, next))
  state.frame = next
}

// The state at a later frame, if all of the frames until then are quiet.
spec fn moved_to(state: Dispatcher, frame: Count) -> Dispatcher {
  proof listed_once_per_period(state.schedule.table, frame)

  Dispatcher { ..state, frame, runs: proof_only(runs_by(state, frame)) }
}

spec fn runs_by(state: Dispatcher, frame: Int) -> Runs {
  ids = range_list(0, state.tallies.size)
  Runs {
    by_task: ids.map(id => times_listed(state.schedule.table, id, frame) - state.tallies[id].shed),
  }
}
