// Goes through the cells, and works out what each leg has to be tested against.
//
// In open water, that's the few legs in its cells whose bounds overlap its own. A crowded cell is
// divided into quarters, first by legs and then by segments.
part proofs/plan

import parallel
import cpu/simd512
import ./bits { set_bits }
import ./boxes { boxes_of, overlapping }
import ./cell { Cell, Level, is_quarter, passes, passing_is_near }
import ./crowd { Leaf }
import ./grid { Grid, are_rising, lists }
import ./leg { Path }
import ./member { Member, are_steps, has_id, has_pair }
import ./track {
  LegId, Pair, Track, crossing_is_found_in, crossing_is_in_a_cell, crossing_is_in_a_quarter,
  crossing_legs_may_cross, entered_cell_is_near, leg_of, quarter_is_in_whole, segment_id,
}

const cells_per_task = 64

// A leg that keeps no course may wander over its partner, and cross it thousands of times.
const steady_cost = 200
const wandering_cost = 2000

// A cell is crowded if it has more than `legs` legs, or if they have more than `partners` partners
// each. It's then divided into cells of up to `segments` segments.
pub data Limits { legs: Int = 256, partners: Int = 6, segments: Int = 1024 }

// The jobs are in order of their later leg.
pub data Plan { jobs: List<Job> = [], leaves: List<Leaf> = [] }

// `cost` estimates the work, in pairs for the sieve.
pub data Job { later: LegId, cost: u32, work: Work }

// A partner is an earlier leg, or the later one itself. The same one may come up in several cells.
pub type Work = partner(LegId) | visit(Visit)

// The later leg has `count` segments in a leaf, from `start` on.
pub data Visit { leaf: u32, start: u32, count: u8 }

// The job tests this pair, if it crosses.
pub spec fn Job.covers(self, pair: Pair, leaves: [Leaf], track: Track) -> Bool {
  @later == leg_of(pair.later) and match @work {
    :partner(earlier) => earlier == leg_of(pair.earlier)
    :visit(visit) => leaves.get(visit.leaf) is some(leaf)
      and leaf.has(track, pair)
      and any n in Int(visit.start)..visit.start + visit.count {
        leaf.members.get(n)?.id == pair.later
      }
  }
}

pub spec fn cover(jobs: [Job], pair: Pair, leaves: [Leaf], track: Track) -> Bool {
  any job in jobs { job.covers(pair, leaves, track) }
}

// It only tests the later leg's own segments, and only against earlier ones.
pub spec fn Job.is_sound(self, leaves: [Leaf], track: Track) -> Bool {
  @later < track.legs.size and match @work {
    :partner(earlier) => earlier <= @later
    :visit(visit) => leaves.get(visit.leaf) is some(leaf)
      and leaf.is_of(track)
      and every n in Int(visit.start)..visit.start + visit.count {
        n < leaf.size and leg_of(leaf.members[n].id) == @later
      }
  }
}

pub spec fn are_sound(jobs: [Job], leaves: [Leaf], track: Track) -> Bool {
  every job in jobs { job.is_sound(leaves, track) }
}

pub spec fn are_by_leg(jobs: [Job]) -> Bool {
  every j in 0..jobs.size {
    every i in 0..j { jobs[i].later <= jobs[j].later }
  }
}

pub spec fn Plan.is_for(self, track: Track) -> Bool {
  are_sound(@jobs, @leaves, track) and are_by_leg(@jobs) and every pair: Pair {
    if pair.earlier < pair.later and track.crosses(pair) { cover(@jobs, pair, @leaves, track) }
  }
}

pub fn Plan.new(track: Track, level: Level, limits: Limits) -> Plan {
  // Every crossing has a job, whatever the size of the cells and however they're divided.
  claim result.is_for(track)

  filed = Grid.new(track, level)
  batches = parallel.filled_by(filed.cell_count().ceil_div(cells_per_task), task => {
    first = task * cells_per_task
    search_cells(track, filed, first, min(first + cells_per_task, filed.cell_count()), limits)
  })

  prove every pair: Pair {
    if pair.earlier < pair.later and track.crosses(pair) {
      any batch in batches { batch.covers(pair, track) }
    }
  } by {
    crossing_is_in_a_cell(track, pair, level)
    prove every own: Cell {
      if own.level == level and track.crosses_in(pair, own) {
        any batch in batches { batch.covers(pair, track) }
      }
    } by {
      crossing_is_found_in(track, pair, own)
      prove every n in 0..filed.cell_count() {
        if filed.nth(n) == own { batches[n / cells_per_task].covers(pair, track) }
      }
    }
  }

  merged(batches, track)
}

fn search_cells(track: Track, filed: Grid, first: Int, end: Int, limits: Limits) -> Found {
  claim result.is_sound(track)
  claim if filed.is_of(track) and 0 <= first and end <= filed.cell_count() {
    every n in first..end { result.covers_cell(filed.nth(n), track) }
  }

  var planner = Planner { limits }
  for number in first..end {
    planner.search(track, Lot { cell: filed.cell(number), ids: filed.legs(number) })
  }

  take planner.found
}

// Some cells' share of a plan. Its jobs are in no order, and its leaves are numbered from 0.
data Found { jobs: List<Job> = [], leaves: List<Leaf> = [] }

fn Found.append(edit self, take other: Found, track: ProofOnly<Track>) {
  proved require @is_sound(track), other.is_sound(track)
  claim @is_sound(track) and @includes(old self, track) and @includes(other, track)

  for job in other.jobs { @jobs.push(job.after_leaves(@leaves.size)) }

  @leaves.append(take other.leaves)
}

inline fn Job.after_leaves(self, count: Size) -> Job {
  claim result.is_shifted(self, count)

  :visit(visit) = @work else return self
  Job { ..self, work: :visit(Visit { ..visit, leaf: u32(visit.leaf + count) }) }
}

// Puts the jobs in order of their later legs.
fn merged(take batches: List<Found>, track: Track) -> Plan {
  proved require every batch in batches { batch.is_sound(track) }
  claim are_sound(result.jobs, result.leaves, track) and are_by_leg(result.jobs)
  claim every pair: Pair {
    every batch in batches {
      if batch.covers(pair, track) { cover(result.jobs, pair, result.leaves, track) }
    }
  }

  spec all = batches
  var sorter = Sorter.new(batches, track.legs.size), leaves = List<Leaf>()
  for at, batch in take batches {
    invariant sorter.laters == laters_of(all) and sorter.placed.size == laters_of(all[..at]).size

    // The jobs so far are sound, and cover all that their batches did.
    invariant are_sound(sorter.placed, leaves, track)
    invariant every pair: Pair {
      every done in 0..at {
        if all[done].covers(pair, track) { cover(sorter.placed, pair, leaves, track) }
      }
    }

    spec before = sorter.placed
    prove laters_of(all)
      == laters_of(all[..at]) + batch.jobs.map(job => Int(job.later)) + laters_of(all[at + 1..])
    for n, job in batch.jobs {
      invariant sorter.laters == laters_of(all)
        and are_joined(sorter.placed, before, batch.jobs[..n], leaves.size)

      sorter.put(job.after_leaves(leaves.size))
    }

    proof joined_jobs_cover(sorter.placed, before, leaves, batch.jobs, batch.leaves, track)
    leaves.append(take batch.leaves)
  }

  Plan { jobs: sorter.finish(), leaves }
}

// A counting sort. `laters` has the later leg of each job that it will be given.
type Sorter {
  starts: List<Int>,
  jobs: List<Job>,
  laters: ProofOnly<List<Int>>,
  placed: ProofOnly<List<Job>>,
}
  claim @jobs.size == @laters.size
    and @placed.size <= @laters.size
    and every later in @laters { 0 <= later < @starts.size }
  claim every n, job in @placed { job.later == @laters[n] }
  claim every id, start in @starts { is_placed(@jobs, @placed, @laters, id, start) }

fn Sorter.new(batches: [Found], leg_count: Size) -> Sorter {
  claim result.laters == laters_of(batches) and result.placed.is_empty()

  var starts = List.filled(leg_count, 0), total = 0
  for at, batch in batches {
    invariant starts.size == leg_count and are_counts(starts, laters_of(batches[..at]))

    for n, job in batch.jobs {
      invariant starts.size == leg_count
        and are_counts(
          starts,
          laters_of(batches[..at]) + batch.jobs[..n].map(done => Int(done.later)),
        )

      starts[job.later] += 1
    }
  }

  spec laters = laters_of(batches)
  for id in 0..leg_count {
    invariant starts.size == leg_count and total == count_before(laters, id)
    invariant every n in 0..leg_count {
      starts[n] == if n < id { count_before(laters, n) } else { laters.count(later => later == n) }
    }

    (starts[id], total) = (total, total + starts[id])
  }

  jobs = List.filled(total, Job { later: 0, cost: 0, work: :partner(0) })
  Sorter { starts, jobs, laters: proof_only(laters), placed: proof_only([]) }
}

inline fn Sorter.put(edit self, job: Job) {
  proved require @laters.get(@placed.size) == job.later
  claim @placed == old @placed + [job] and @laters == old @laters

  @jobs[@starts[job.later]] = job
  @starts[job.later] += 1
  @placed = proof_only(@placed + [job])
  prove every id, start in @starts { is_placed(@jobs, @placed, @laters, id, start) } by {
    job_is_placed(
      old @jobs,
      old @placed,
      @laters,
      id,
      (old @starts)[id],
      job,
      (old @starts)[job.later],
    )
  }
}

fn Sorter.finish(take self) -> List<Job> {
  proved require @placed.size == @laters.size
  claim are_by_leg(result)
    and (every job in result { @placed.has(job) })
    and every job in @placed { result.has(job) }

  proof jobs_are_sorted(self, @starts.size)
  take @jobs
}

// Adds a leaf, and a visit to it for each of its legs.
fn Found.add_leaf(edit self, take leaf: Leaf, track: ProofOnly<Track>) {
  proved require @is_sound(track), leaf.is_of(track)
  claim @is_sound(track) and @includes(old self, track) and every pair: Pair {
    if leaf.has(track, pair) { @covers(pair, track) }
  }

  spec all = @leaves + [leaf]
  var start = 0
  while start < leaf.size {
    invariant every pair: Pair {
      every n in 0..start {
        if leaf.has(track, pair) and leaf.members[n].id == pair.later {
          cover(@jobs, pair, all, track)
        }
      }
    }

    later = leg_of(leaf.id(start))
    var end = start + 1
    while end < leaf.size and leg_of(leaf.id(end)) == later {
      invariant start < end <= leaf.size
        and every n in start..end { leg_of(leaf.members[n].id) == later }

      end += 1
    }

    visit = Visit { leaf: u32(@leaves.size), start: u32(start), count: u8(end - start) }
    cost = u32.of(leaf.cost(start, end)) else u32.max_value()
    job = Job { later, cost, work: :visit(visit) }

    @jobs.push(job)
    start = end
  }

  @leaves.push(leaf)
}

// Goes through some of the cells, and collects their share of the plan.
type Planner { limits: Limits, found: Found = Found {} }

// A cell, and legs that may enter it.
type Lot { cell: Cell, ids: [LegId] }
  claim are_rising(@ids)

// The recursion goes down a level each time, so it's at most 32 deep.
fn Planner.search(edit self, track: Track, lot: Lot) {
  proved require @found.is_sound(track)
  claim @found.adds_lot(old @found, lot, track)

  Lot { cell, ids } = lot
  prove every pair: Pair {
    if lists(track, cell, ids) and track.crosses_in(pair, cell) {
      track.legs_may_cross(leg_of(pair.earlier), leg_of(pair.later))
        and ids.has(leg_of(pair.earlier))
        and ids.has(leg_of(pair.later))
    }
  } by {
    crossing_is_found_in(track, pair, cell)
    crossing_legs_may_cross(track, pair)
  }

  if ids.size <= @limits.legs and pair_up(track, ids, @limits.partners, edit @found.jobs) { return }

  small_count = ids.count(id => 2 * track.outlines[id].bounds.extent() < cell.side())
  if cell.gains_by_dividing(small_count, ids.size) {
    @search_quarters(track, lot)
  } else {
    @search_crowd(track, lot)
  }
}

fn Planner.search_crowd(edit self, track: Track, lot: Lot) {
  proved require @found.is_sound(track)
  claim @found.adds_lot(old @found, lot, track)

  Lot { cell, ids } = lot
  members = members_of(track, cell, ids)
  prove every pair: Pair {
    if lists(track, cell, ids) and track.crosses_in(pair, cell) { has_pair(members, pair) }
  } by {
    crossing_is_found_in(track, pair, cell)
  }

  leaves = crowd.divide(track, cell, members, @limits.segments)
  spec all = leaves
  for n, leaf in take leaves {
    invariant every pair: Pair {
      every done in 0..n {
        if all[done].has(track, pair) { @found.covers(pair, track) }
      }
    }

    @found.add_leaf(leaf, proof_only(track))
  }
}

fn Planner.search_quarters(edit self, track: Track, lot: Lot) {
  proved require @found.is_sound(track)
  claim @found.adds_lot(old @found, lot, track)

  (limits, quarters) = (@limits, lot.cell.quarters())
  results = parallel.map(quarters, quarter => search_quarter(track, lot, quarter, limits))

  // Each thread has covered its own quarter.
  prove every n, found in results {
    if lists(track, lot.cell, lot.ids) { found.covers_cell(quarters[n], track) }
  }

  for n, found in take results {
    invariant if lists(track, lot.cell, lot.ids) {
      every done in 0..n { @found.covers_cell(quarters[done], track) }
    }

    @found.append(found, proof_only(track))
  }

  prove every pair: Pair {
    if lists(track, lot.cell, lot.ids) and track.crosses_in(pair, lot.cell) {
      @found.covers(pair, track)
    }
  } by {
    crossing_is_in_a_quarter(track, pair, lot.cell, quarters)
  }
}

fn search_quarter(track: Track, whole: Lot, quarter: Cell, limits: Limits) -> Found {
  claim result.is_sound(track)
  claim if lists(track, whole.cell, whole.ids) and is_quarter(quarter, whole.cell) {
    result.covers_cell(quarter, track)
  }

  bounds = quarter.bounds()
  ids = whole.ids.filter(id => bounds.overlaps(track.outlines[id].bounds))
  prove every id in 0..track.legs.size {
    if is_quarter(quarter, whole.cell) and track.enters(id, quarter) {
      track.enters(id, whole.cell) and bounds.overlaps(track.outlines[id].bounds)
    }
  } by {
    entered_cell_is_near(track, id, quarter)
    quarter_is_in_whole(track, id, quarter, whole.cell)
  }

  var planner = Planner { limits }
  planner.search(track, Lot { cell: quarter, ids })
  take planner.found
}

// Adds the legs whose bounds overlap as partners, unless there are more than `most` for each leg.
simd fn pair_up(track: Track, ids: [LegId], most: Int, edit partners: List<Job>) -> Bool {
  proved require are_rising(ids)
  claim gains_partners(partners, old partners, track) and (result or partners == old partners)
  claim if result {
    every j in 0..ids.size { has_partners(partners, track, ids, j, j + 1) }
  }

  simd512.enable()
  all = boxes_of(ids, id => track.outlines[id].bounds)
  size_before = partners.size
  for n, later in ids {
    invariant gains_partners(partners, old partners, track)
      and every j in 0..n { has_partners(partners, track, ids, j, j + 1) }

    outline = track.outlines[later]
    count = if outline.courses == 0 {
      n + 1
    } else {
      n - Int(outline.holds_course and n > 0 and ids[n - 1] + 1 == later)
    }

    cost: u32 = if outline.courses == 0 { wandering_cost } else { steady_cost }
    for other in overlapping(all, count, outline.bounds) {
      invariant gains_partners(partners, old partners, track)
        and every j in 0..n { has_partners(partners, track, ids, j, j + 1) }
      invariant _rest.is_of(all, count, outline.bounds)
        and has_partners(partners, track, ids, n, _rest.done)

      partners.push(Job { later, cost, work: :partner(ids[other]) })
    }

    if partners.size - size_before > most * ids.size {
      partners.truncate(size_before)
      return false
    }
  }

  true
}

// A segment that is smaller than the cell is taken if its bounds overlap it.
simd fn members_of(track: Track, cell: Cell, ids: [LegId]) -> List<Member> {
  proved require are_rising(ids)
  claim are_steps(result, track)
    and every own in ids { has_passing(result, track, cell, own, leg.most_fixes) }

  simd512.enable()
  var members = List<Member>(), path = Path {}
  members.reserve_exact(ids.size * leg.most_fixes)
  for id in ids {
    track.unpack(id, edit path)
    add_members(path, cell, id, edit members, proof_only(track))
  }

  members
}

// The members have each of the leg's first `count` steps that moves and passes through the cell.
spec fn has_passing(members: [Member], track: Track, cell: Cell, id: LegId, count: Int) -> Bool {
  own = track.legs.get(id) else return true
  every place in 0..min(count, own.size - 1) {
    if own.step(place).from != own.step(place).to and passes(own.step(place), cell) {
      has_id(members, segment_id(id, place))
    }
  }
}

inline fn add_members(
  path: Path,
  cell: Cell,
  id: LegId,
  edit members: List<Member>,
  track: ProofOnly<Track>,
) {
  proved require track.is_unpacked(id, path),
    are_steps(members, track),
    every member in members { leg_of(member.id) < id }
  claim are_steps(members, track) and every member in members { leg_of(member.id) <= id }
  claim has_passing(members, track, cell, id, leg.most_fixes) and every other: Int {
    if has_id(old members, other) { has_id(members, other) }
  }

  near = path.steps_near(cell.bounds())
  prove every place in 0..path.step_count {
    if passes(track.legs[id].step(place), cell) { has_bit(near, place) }
  } by {
    passing_is_near(path.segment(place), cell)
  }

  for place in set_bits(near) {
    invariant _rest.mask == near and has_passing(members, track, cell, id, _rest.done)
    invariant are_steps(members, track)
      and every member in members { member.id < segment_id(id, 0) + _rest.done }

    segment = path.segment(place)
    if segment.from != segment.to
        and (segment.extent() < cell.side() or cell.is_passed_by(segment)) {
      members.push(Member { id: segment_id(id, place), segment })
    }
  }
}
