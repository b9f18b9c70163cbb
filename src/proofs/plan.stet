// Why every crossing has a job.
part of plan

spec fn Found.is_sound(self, track: Track) -> Bool { are_sound(@jobs, @leaves, track) }

spec fn Found.covers(self, pair: Pair, track: Track) -> Bool { cover(@jobs, pair, @leaves, track) }

spec fn Found.covers_cell(self, cell: Cell, track: Track) -> Bool {
  every pair: Pair {
    if track.crosses_in(pair, cell) { @covers(pair, track) }
  }
}

spec fn Found.includes(self, other: Found, track: Track) -> Bool {
  every pair: Pair {
    if other.covers(pair, track) { @covers(pair, track) }
  }
}

// It has kept what it covered, and covers the cell too if the lot has all of that cell's legs.
spec fn Found.adds_lot(self, before: Found, lot: Lot, track: Track) -> Bool {
  @is_sound(track)
    and @includes(before, track)
    and (not lists(track, lot.cell, lot.ids) or @covers_cell(lot.cell, track))
}

// The list has kept its jobs, and has only gained partners that aren't later than their legs.
spec fn gains_partners(jobs: [Job], before: [Job], track: Track) -> Bool {
  before.is_prefix_of(jobs) and every n in before.size..jobs.size {
    jobs[n].work is :partner(earlier) and earlier <= jobs[n].later < track.legs.size
  }
}

// The nth leg has each of the first `count` as a partner, if they may cross.
spec fn has_partners(jobs: [Job], track: Track, ids: [LegId], n: Int, count: Int) -> Bool {
  require 0 <= n < ids.size

  every i in 0..min(count, n + 1) {
    if track.legs_may_cross(ids[i], ids[n]) {
      any job in jobs {
        job.later == ids[n] and job.work is :partner(earlier) and earlier == ids[i]
      }
    }
  }
}

// It's the other job, with `count` more leaves before its own.
spec fn Job.is_shifted(self, other: Job, count: Int) -> Bool {
  @later == other.later and match other.work {
    :partner(_) => @work == other.work
    :visit(visit) => @work is :visit(own)
      and own.leaf == visit.leaf + count
      and own.start == visit.start
      and own.count == visit.count
  }
}

spec fn are_joined(all: [Job], first: [Job], second: [Job], leaf_count: Int) -> Bool {
  all.size == first.size + second.size
    and first.is_prefix_of(all)
    and every n, job in second { all[first.size + n].is_shifted(job, leaf_count) }
}

proof fn joined_jobs_cover(
  all: [Job],
  jobs: [Job],
  leaves: [Leaf],
  other_jobs: [Job],
  other_leaves: [Leaf],
  track: Track,
) {
  require are_joined(all, jobs, other_jobs, leaves.size),
    are_sound(jobs, leaves, track),
    are_sound(other_jobs, other_leaves, track)

  spec both = leaves + other_leaves
  claim are_sound(all, both, track)
  claim every pair: Pair {
    if cover(jobs, pair, leaves, track) or cover(other_jobs, pair, other_leaves, track) {
      cover(all, pair, both, track)
    }
  }
}

spec fn laters_of(batches: [Found]) -> [Int] {
  batches.flat_map(batch => batch.jobs.map(job => Int(job.later)))
}

spec fn are_counts(counts: [Int], laters: [Int]) -> Bool {
  (every later in laters { 0 <= later < counts.size })
    and every id, count in counts { count == laters.count(later => later == id) }
}

spec fn count_before(laters: [Int], id: Int) -> Int { laters.count(later => later < id) }

// A leg's part of the sorted jobs has those of its jobs that have been placed, and ends at `end`.
spec fn is_placed(jobs: [Job], placed: [Job], laters: [Int], id: Int, end: Int) -> Bool {
  opaque
  (start, own) = (count_before(laters, id), placed.filter(job => job.later == id))
  start + own.size == end
    and end <= jobs.size
    and every n in start..end { jobs[n] == own[n - start] }
}

proof fn leg_has_room(placed: [Job], laters: [Int], id: Int) {
  require placed.size <= laters.size, every n, job in placed { job.later == laters[n] }

  spec end = count_before(laters, id) + placed.filter(job => job.later == id).size
  claim end + laters[placed.size..].count(later => later == id) == count_before(laters, id + 1)
}

proof fn job_is_placed(
  jobs: [Job],
  placed: [Job],
  laters: [Int],
  id: Int,
  end: Int,
  next: Job,
  at: Int,
) {
  require jobs.size == laters.size,
    laters.get(placed.size) == next.later,
    every n, job in placed { job.later == laters[n] }
  require is_placed(jobs, placed, laters, id, end),
    is_placed(jobs, placed, laters, next.later, at),
    0 <= at < jobs.size
  claim is_placed(
    jobs.with_item_at(at, next),
    placed + [next],
    laters,
    id,
    end + Int(id == next.later),
  )

  leg_has_room(placed, laters, id)
  leg_has_room(placed, laters, next.later)
  prove laters[placed.size..].count(later => later == next.later) > 0

  if id > next.later {
    prove count_before(laters, next.later + 1) <= count_before(laters, id)
  }
}

proof fn jobs_are_sorted(sorter: Sorter, leg_count: Int) {
  require sorter.placed.size == sorter.laters.size, 0 <= leg_count <= sorter.starts.size
  decreases leg_count

  spec jobs = sorter.jobs[..count_before(sorter.laters, leg_count)]
  claim are_by_leg(jobs) and every job in jobs { job.later < leg_count and sorter.placed.has(job) }
  claim every job in sorter.placed { job.later >= leg_count or jobs.has(job) }

  if leg_count > 0 {
    id = leg_count - 1
    jobs_are_sorted(sorter, id)
    leg_has_room(sorter.placed, sorter.laters, id)
    unfold is_placed(sorter.jobs, sorter.placed, sorter.laters, id, sorter.starts[id])
  }
}
