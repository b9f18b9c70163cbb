// Goes through the cells, and works out what each leg has to be tested against.
//
// In open water, that's the few legs in its cells whose bounds overlap its own. A crowded cell is
// divided into quarters, first by legs and then by segments.
import parallel
import cpu/simd512
import ./bits { set_bits }
import ./boxes { boxes_of, overlapping }
import ./cell { Cell, Level, passes, passing_is_near }
import ./crowd { Leaf, Member, are_steps, has_id }
import ./grid { Grid }
import ./leg { Path }
import ./track { LegId, SegmentId, Track, leg_of, segment_id }

const cells_per_task = 64

// A leg that keeps no course may wander over its partner, and cross it thousands of times.
const steady_cost = 200
const wandering_cost = 2000

// A cell is crowded if it has more than `legs` legs, or if they have more than `partners` partners
// each. It's then divided into cells of up to `segments` segments.
pub data Limits { legs: Int = 256, partners: Int = 6, segments: Int = 1024 }

// The jobs are in order of their later leg.
pub data Plan { jobs: List<Job> = [], leaves: List<Leaf> = [] }

// `cost` estimates the work, in pairs for the sieve.
pub data Job { later: LegId, cost: u32, work: Work }

// A partner is an earlier leg, or the later one itself. The same one may come up in several cells.
pub type Work = partner(LegId) | visit(Visit)

// The later leg has `count` segments in a leaf, from `start` on.
pub data Visit { leaf: u32, start: u32, count: u8 }

pub fn Plan.new(track: Track, level: Level, limits: Limits) -> Plan {
  filed = Grid.new(track, level)
  batches = parallel.filled_by(filed.cell_count().ceil_div(cells_per_task), task => {
    var finder = Finder { limits }
    first = task * cells_per_task
    for number in first..min(first + cells_per_task, filed.cell_count()) {
      finder.search(track, filed.cell(number), filed.legs(number))
    }

    take finder.found
  })

  var leaves = List<Leaf>()
  jobs = in_order(batches, track.legs.size)
  for batch in take batches { leaves.append(take batch.leaves) }
  Plan { jobs, leaves }
}

// Some cells' share of a plan. Its jobs are in no order, and its leaves are numbered from 0.
data Found { jobs: List<Job> = [], leaves: List<Leaf> = [] }

fn Found.append(edit self, take other: Found) {
  for job in other.jobs { @jobs.push(job.after_leaves(@leaves.size)) }
  @leaves.append(take other.leaves)
}

inline fn Job.after_leaves(self, count: Size) -> Job {
  :visit(visit) = @work else return self
  Job { ..self, work: :visit(Visit { ..visit, leaf: u32(visit.leaf + count) }) }
}

// This is a counting sort by the later leg.
fn in_order(batches: [Found], leg_count: Size) -> List<Job> {
  var starts = List.filled(leg_count, 0), total = 0
  for batch in batches {
    for job in batch.jobs { starts[job.later] += 1 }
  }

  for edit start in starts { (start, total) = (total, total + start) }
  var jobs = List.filled(total, Job { later: 0, cost: 0, work: :partner(0) }), leaf_count = 0
  for batch in batches {
    for job in batch.jobs {
      jobs[starts[job.later]] = job.after_leaves(leaf_count)
      starts[job.later] += 1
    }

    leaf_count += batch.leaves.size
  }

  jobs
}

// Adds a leaf, and a visit to it for each of its legs.
fn Found.add_leaf(edit self, take leaf: Leaf) {
  var start = 0
  while start < leaf.size {
    later = leg_of(leaf.id(start))
    var end = start + 1
    while end < leaf.size and leg_of(leaf.id(end)) == later { end += 1 }
    visit = Visit { leaf: u32(@leaves.size), start: u32(start), count: u8(end - start) }
    cost = u32.of(leaf.cost(start, end)) else u32.max_value()
    @jobs.push(Job { later, cost, work: :visit(visit) })
    start = end
  }

  @leaves.push(leaf)
}

type Finder { limits: Limits, found: Found = Found {} }

// The recursion goes down a level each time, so it's at most 32 deep.
fn Finder.search(edit self, track: Track, cell: Cell, ids: [LegId]) {
  proved require are_rising(ids)

  if ids.size <= @limits.legs and pair_up(track, ids, @limits.partners, edit @found.jobs) { return }

  small_count = ids.count(id => 2 * track.outlines[id].bounds.extent() < cell.side())
  if not cell.gains_by_dividing(small_count, ids.size) {
    leaves = crowd.divide(track, cell, members_of(track, cell, ids), @limits.segments)
    for leaf in take leaves { @found.add_leaf(leaf) }
    return
  }

  limits = @limits
  results = parallel.map(cell.quarters(), quarter => {
    var finder = Finder { limits }
    finder.search(
      track,
      quarter,
      ids.filter(id => quarter.bounds().overlaps(track.outlines[id].bounds)),
    )
    take finder.found
  })

  for found in take results { @found.append(found) }
}

spec fn are_rising(ids: [LegId]) -> Bool {
  every j in 0..ids.size {
    every i in 0..j { ids[i] < ids[j] }
  }
}

// Adds the legs whose bounds overlap as partners, unless there are more than `most` for each leg.
simd fn pair_up(track: Track, ids: [LegId], most: Int, edit partners: List<Job>) -> Bool {
  simd512.enable()
  all = boxes_of(ids, id => track.outlines[id].bounds)
  size_before = partners.size
  for n, later in ids {
    outline = track.outlines[later]
    count = if outline.courses == 0 {
      n + 1
    } else {
      n - Int(outline.holds_course and n > 0 and ids[n - 1] + 1 == later)
    }

    cost: u32 = if outline.courses == 0 { wandering_cost } else { steady_cost }
    for other in overlapping(all, count, outline.bounds) {
      partners.push(Job { later, cost, work: :partner(ids[other]) })
    }

    if partners.size - size_before > most * ids.size {
      partners.truncate(size_before)
      return false
    }
  }

  true
}

// A segment that is smaller than the cell is taken if its bounds overlap it.
simd fn members_of(track: Track, cell: Cell, ids: [LegId]) -> List<Member> {
  proved require are_rising(ids)
  claim are_steps(result, track)
    and every own in ids { has_passing(result, track, cell, own, leg.most_fixes) }

  simd512.enable()
  var members = List<Member>(), path = Path {}
  members.reserve_exact(ids.size * leg.most_fixes)
  for n, id in ids {
    invariant are_steps(members, track)
      and every member in members { n > 0 and leg_of(member.id) <= ids[n - 1] }
    invariant every done in 0..n { has_passing(members, track, cell, ids[done], leg.most_fixes) }

    track.unpack(id, edit path)
    add_members(path, cell, id, edit members, proof_only(track))
  }

  members
}

// The members have each of the leg's first `count` steps that moves and passes through the cell.
spec fn has_passing(members: [Member], track: Track, cell: Cell, id: LegId, count: Int) -> Bool {
  own = track.legs.get(id) else return true
  every place in 0..min(count, own.size - 1) {
    if own.step(place).from != own.step(place).to and passes(own.step(place), cell) {
      has_id(members, segment_id(id, place))
    }
  }
}

inline fn add_members(
  path: Path,
  cell: Cell,
  id: LegId,
  edit members: List<Member>,
  track: ProofOnly<Track>,
) {
  proved require track.is_unpacked(id, path),
    are_steps(members, track),
    every member in members { leg_of(member.id) < id }
  claim are_steps(members, track) and every member in members { leg_of(member.id) <= id }
  claim has_passing(members, track, cell, id, leg.most_fixes) and every other: Int {
    if has_id(old members, other) { has_id(members, other) }
  }

  near = path.steps_near(cell.bounds())
  prove every place in 0..path.step_count {
    if passes(track.legs[id].step(place), cell) { has_bit(near, place) }
  } by {
    passing_is_near(path.segment(place), cell)
  }

  for place in set_bits(near) {
    invariant _rest.mask == near and has_passing(members, track, cell, id, _rest.done)
    invariant are_steps(members, track)
      and every member in members { member.id < segment_id(id, 0) + _rest.done }
    invariant every other: Int {
      if has_id(old members, other) { has_id(members, other) }
    }

    segment = path.segment(place)
    if segment.from != segment.to
        and (segment.extent() < cell.side() or cell.is_passed_by(segment)) {
      members.push(Member { id: segment_id(id, place), segment })
    }
  }
}
