// Shows by counting that jobs can't all fit, where a search would try each way of swapping them.
part weights

import ./effort
import ./micros { Micros, Total }
import ./schedule { Count, Positive }
import ./spacing { Job, has_frame, has_no_way, is_way, load, rooms }

// A way to weigh budgets and spare time alike, so that a frame weighs at least as much as any jobs
// that fit in it together. Both give no weight to a time that's shorter than their unit.
type Scale = whole(unit: Positive) | exact(unit: Positive)

fn Scale.weigh(self, time: Micros) -> Micros {
  claim result == weight(self, time)

  match self {
    :whole(unit) => time / unit
    :exact(unit) => if time < unit { 0 } else { time }
  }
}

// Offsets that all have the same room.
data Group { room: Micros, count: Size }

// Whether the jobs that repeat within `span` frames outweigh the room at its offsets, on some
// scale. It adds the steps that it took to `steps`.
pub fn is_crowded(spare: [Micros], jobs: [Job], span: Positive, edit steps: Count) -> Bool {
  claim if result { has_no_way(spare, jobs) }

  inside = jobs.filter(job => span % job.period == 0)
  var sorted = rooms(spare, span)
  spec room = sorted
  sorted.sort()
  groups = grouped(sorted)
  steps += effort.to_group(spare.size, span, jobs.size)

  for unit in Set.of(inside.map(job => job.budget)) {
    if unit == 0 { continue }
    steps += effort.to_weigh(inside.size, groups.size)
    for scale in [Scale.whole(unit), Scale.exact(unit)] {
      if demand(scale, inside, span) > supply(scale, groups) {
        proof permutation_sum(sorted, room, time => weight(scale, time))
        proof outweighed(scale, spare, jobs, span, room)
        return true
      }
    }
  }

  false
}

fn grouped(rooms: [Micros]) -> List<Group> {
  claim every scale: Scale { group_weight(scale, result) == room_weight(scale, rooms) }

  var groups = List<Group>()
  for room in rooms {
    if groups.last()?.room == room {
      groups[groups.size - 1].count += 1
    } else {
      groups.push(Group { room, count: 1 })
    }
  }

  groups
}

fn demand(scale: Scale, jobs: [Job], span: Positive) -> Total {
  claim result == job_weight(scale, jobs, span)

  var total: Total = 0
  for job in jobs { total += i128(span / job.period) * scale.weigh(job.budget) }
  total
}

fn supply(scale: Scale, groups: [Group]) -> Total {
  claim result == group_weight(scale, groups)

  var total: Total = 0
  for group in groups { total += i128(group.count) * scale.weigh(group.room) }
  total
}
