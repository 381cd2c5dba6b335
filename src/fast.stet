// The fast mode, and the plain loop that it stands in for.
part of dispatcher

// Whether the frame neither overran nor started late, and so shed nothing.
pub fn Frame.is_quiet(self) -> Bool { @started_late == 0 and @overrun == 0 }

// Dispatches frame by frame, and stops after the first that isn't quiet. Returns none if it gets to
// the end of the stretch without one.
fn plain_run_to_incident(
  edit state: Dispatcher,
  timings: Timings,
  edit outcomes: [Outcome],
) -> Frame? {
  while state.frame <= timings.last {
    frame = state.dispatch(timings, edit outcomes)
    if not frame.is_quiet() { return frame }
  }

  none
}

// The same, but it jumps over the frames that start on time and take budgets that fit. A frame that
// it returns has just been dispatched, so `outcomes` has that frame's.
pub fn run_to_incident(
  edit state: Dispatcher,
  timings: Timings,
  edit outcomes: [Outcome],
) -> Frame? {
  tested claim same as plain_run_to_incident except [outcomes]
  claim never allocates
  claim never frees

  while state.frame <= timings.last {
    if state.lateness == 0 {
      state.frame = state.schedule.skip_fitting_frames(state.frame, timings.last)
    }

    frame = state.dispatch(timings, edit outcomes)
    if not frame.is_quiet() { return frame }
  }

  none
}
