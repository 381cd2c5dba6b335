// How often a task is listed in a run's first frames.
import ./rules { times_listed }
import ./schedule { Count, Table, TaskId }

// Works that out for every task, in a time that doesn't depend on the number of frames.
pub fn count_listings(table: Table, frames: Count) -> List<Int> {
  claim result.size == table.tasks.size
  claim every id, count in result { count == times_listed(table, id, frames) }

  var counts = List.filled(table.tasks.size, 0)
  for position, frame in table.frames {
    invariant every id, count in counts { count == listed_by_position(table, id, frames, position) }

    repeats = frames / table.frames.size + Int(position < frames % table.frames.size)
    for at, id in frame {
      invariant every task, count in counts {
        count
          == listed_by_position(table, task, frames, position)
            + repeats * frame[..at].count_of(task)
      }

      counts[id] += repeats
    }
  }

  prove every id, count in counts { count == times_listed(table, id, frames) } by {
    positions_add_up(table, id, frames)
  }

  counts
}

// The listings that come from the table's first `positions` minor frames.
spec fn listed_by_position(table: Table, id: TaskId, frames: Int, positions: Int) -> Int {
  if positions <= 0 { return 0 }
  size = table.frames.size
  repeats = frames / size + Int(positions - 1 < frames % size)
  listed = table.frames.get(positions - 1) else []
  listed_by_position(table, id, frames, positions - 1) + repeats * listed.count_of(id)
}

proof fn positions_add_up(table: Table, id: TaskId, frames: Int) {
  require frames >= 0
  decreases frames
  claim listed_by_position(table, id, frames, table.frames.size) == times_listed(table, id, frames)

  if frames > 0 {
    positions_add_up(table, id, frames - 1)
    one_more_frame(table, id, frames - 1, table.frames.size)
  }
}

proof fn one_more_frame(table: Table, id: TaskId, frames: Int, positions: Int) {
  require frames >= 0, 0 <= positions <= table.frames.size
  decreases positions

  spec next = frames % table.frames.size
  claim listed_by_position(table, id, frames + 1, positions)
    == listed_by_position(table, id, frames, positions)
      + if next < positions { table.frames[next].count_of(id) } else { 0 }

  if positions > 0 {
    one_more_frame(table, id, frames, positions - 1)
    size = table.frames.size
    prove (frames + 1) / size + Int(positions - 1 < (frames + 1) % size)
      == frames / size + Int(positions - 1 < next) + Int(positions - 1 == next)
  }
}
