// Why the tasks pass on each crossing once.
part of search

// No leg has jobs on both sides of this place.
spec fn is_seam(jobs: [Job], at: Int) -> Bool {
  at <= 0 or at >= jobs.size or jobs[at - 1].later != jobs[at].later
}

// It has all of the jobs of its legs.
spec fn Task.is_whole(self, jobs: [Job]) -> Bool {
  0 <= @start < @end <= jobs.size
    and is_seam(jobs, @start)
    and is_seam(jobs, @end)
    and (@first_place == 0 and @end_place == most_fixes
      or jobs[@start].later == jobs[@end - 1].later)
}

spec fn Task.is_before(self, other: Task) -> Bool {
  @end <= other.start
    or (@start == other.start
      and @end == other.end
      and @end_place <= other.first_place
      and @end_place < most_fixes)
}

spec fn has_task(tasks: [Task], job: Int, place: Int) -> Bool {
  any task in tasks {
    task.start <= job < task.end and task.first_place <= place < task.end_place
  }
}

spec fn are_in_order(tasks: [Task], jobs: [Job], end: Int) -> Bool {
  (every task in tasks { task.is_whole(jobs) and task.end <= end }) and every j in 0..tasks.size {
    every i in 0..j { tasks[i].is_before(tasks[j]) }
  }
}

// The tasks share out the first `count` jobs, for each step of their legs.
spec fn share(tasks: [Task], jobs: [Job], count: Int, track: Track) -> Bool {
  are_in_order(tasks, jobs, count) and every n in 0..min(count, jobs.size) {
    every place in 0..most_fixes {
      if place + 1 < (track.legs.get(jobs[n].later)?.size else 0) { has_task(tasks, n, place) }
    }
  }
}

// The pair crosses, and its later segment is at one of the task's places.
spec fn Task.wants(self, pair: Pair, track: Track) -> Bool {
  pair.earlier < pair.later
    and track.crosses(pair)
    and @first_place <= place_of(pair.later) < @end_place
}

spec fn is_between(pair: Pair, earlier: LegId, later: LegId) -> Bool {
  leg_of(pair.earlier) == earlier and leg_of(pair.later) == later
}

spec fn Finder.has(self, pair: Pair) -> Bool {
  @found.get(place_of(pair.later)) is some(ids) and ids.has(pair.earlier)
}

spec fn Finder.is_clear(self) -> Bool {
  @found.size == most_fixes and every ids in @found { ids.is_empty() }
}

// It only has candidates for the task's steps of this leg, and those are earlier steps.
spec fn Finder.is_sound(self, track: Track, id: LegId) -> Bool {
  @found.size == most_fixes and every place in 0..most_fixes {
    later = segment_id(id, place)
    has_bit(@places, place) != @found[place].is_empty()
      and track.are_before(@found[place], later)
      and (@found[place].is_empty()
        or (track.has_step(later) and @task.first_place <= place < @task.end_place))
  }
}

spec fn Finder.adds_to(self, before: Finder, track: Track, id: LegId) -> Bool {
  @is_sound(track, id) and @task == before.task and every pair: Pair {
    if before.has(pair) { @has(pair) }
  }
}

spec fn Finder.has_partner(self, track: Track, earlier: LegId, later: LegId) -> Bool {
  every pair: Pair {
    if @task.wants(pair, track) and is_between(pair, earlier, later) { @has(pair) }
  }
}

spec fn Finder.has_visited(self, track: Track, leaf: Leaf, start: Int, end: Int) -> Bool {
  every pair: Pair {
    every n in start..end {
      if @task.wants(pair, track)
          and leaf.has(track, pair)
          and leaf.members.get(n)?.id == pair.later {
        @has(pair)
      }
    }
  }
}

spec fn Finder.has_done(self, job: Job, leaves: [Leaf], track: Track) -> Bool {
  every pair: Pair {
    if @task.wants(pair, track) and job.covers(pair, leaves, track) { @has(pair) }
  }
}

proof fn place_gains_steps(
  finder: Finder,
  before: Finder,
  track: Track,
  id: LegId,
  place: leg.Place,
) {
  require before.is_sound(track, id), finder.task == before.task, finder.found.size == most_fixes
  require every n in 0..most_fixes { n == place or finder.found[n] == before.found[n] }
  require track.gains_steps(finder.found[place], before.found[place], segment_id(id, place))
  require finder.places == before.places | (u64(Int(not finder.found[place].is_empty())) <<% place)
  require track.has_step(segment_id(id, place)),
    finder.task.first_place <= place < finder.task.end_place
  claim finder.adds_to(before, track, id)
}

spec fn has_lanes(found: [Int], before: [Int], id: LegId, lanes: u64, count: Int) -> Bool {
  before.is_prefix_of(found)
    and (every n in before.size..found.size { has_bit(lanes, found[n] - segment_id(id, 0)) })
    and every lane in 0..count {
      if has_bit(lanes, lane) { found.has(segment_id(id, 0) + lane) }
    }
}

spec fn is_crossed_step(path: Path, place: leg.Place, later: geometry.Segment) -> Bool {
  place < path.step_count
    and path.segment(place).bounds().overlaps(later.bounds())
    and geometry.crossing(path.segment(place), none, later) is not none
}

// By their later segments, and then by their earlier ones, with none twice.
spec fn are_in_table_order(pairs: [Pair]) -> Bool {
  every j in 0..pairs.size {
    every i in 0..j {
      pairs[i].later < pairs[j].later
        or (pairs[i].later == pairs[j].later and pairs[i].earlier < pairs[j].earlier)
    }
  }
}

spec fn pairs_of(earliers: [Int], later: SegmentId) -> [Pair] {
  earliers.map(id => Pair { earlier: if 0 <= id < later { SegmentId(id) } else { later }, later })
}

// The list has gained just the candidates for the leg's first `count` places.
spec fn Finder.has_passed(
  self,
  passed: [Pair],
  before: [Pair],
  track: Track,
  id: LegId,
  count: Int,
) -> Bool {
  before.is_prefix_of(passed)
    and are_in_table_order(passed)
    and (every pair in passed { pair.later < segment_id(id, 0) + count })
    and (every n in before.size..passed.size { @is_candidate(passed[n], track, id) })
    and every pair: Pair {
      if leg_of(pair.later) == id and place_of(pair.later) < count and @has(pair) {
        passed.has(pair)
      }
    }
}

spec fn Finder.is_candidate(self, pair: Pair, track: Track, id: LegId) -> Bool {
  pair.earlier < pair.later
    and track.has_steps(pair)
    and leg_of(pair.later) == id
    and @task.first_place <= place_of(pair.later) < @task.end_place
}

proof fn place_is_passed(
  finder: Finder,
  passed: [Pair],
  before: [Pair],
  first: [Pair],
  ids: [Int],
  track: Track,
  id: LegId,
  place: leg.Place,
) {
  spec later = segment_id(id, place)

  require finder.is_sound(track, id),
    has_bit(finder.places, place),
    finder.has_passed(before, first, track, id, place)
  require passed == before + pairs_of(ids, later), track.are_before(ids, later)
  require every j in 0..ids.size {
    every i in 0..j { ids[i] < ids[j] }
  }

  require every own in finder.found[place] { ids.has(own) }

  claim finder.has_passed(passed, first, track, id, place + 1)

  prove every n in before.size..passed.size {
    passed[n].earlier == ids[n - before.size] and passed[n].later == later
  }
}
