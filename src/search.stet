// Finds the pairs of segments that may cross, in the order in which crossings are listed.
//
// The work is cut into tasks by the later segment, so their results need no merging. A pair may be
// found in several cells, but always in the same task, which passes it on once.
import cpu/simd512
import sorted/numbers
import ./bits { first_bits, set_bits }
import ./cell { Level }
import ./crowd { Leaf }
import ./geometry
import ./grid
import ./leg { Path, most_fixes }
import ./plan { Job, Limits, Plan, Visit }
import ./sieve { Block }
import ./track { LegId, Pair, SegmentId, Track, place_of, segment_id }

// Costs are in pairs for the sieve.
const task_cost = 100_000

pub type Search { plan: Plan, pub readonly tasks: List<Task> }

// The jobs from `start` up to `end`, for the later segments at some of the places in their legs.
pub data Task { start: Int, end: Int, first_place: Int = 0, end_place: Int = most_fixes }

pub fn Search.new(track: Track) -> Search {
  Search.with_limits(track, grid.fitting_level(track), Limits {}, task_cost)
}

fn Search.with_limits(track: Track, level: Level, limits: Limits, most_cost: Int) -> Search {
  plan = Plan.new(track, level, limits)
  Search { tasks: tasks_of(track, plan, most_cost), plan }
}

// A leg that costs more than a task should is shared among several.
fn tasks_of(track: Track, plan: Plan, most_cost: Int) -> List<Task> {
  var tasks = List<Task>(), start = 0, total = 0, at = 0
  while at < plan.jobs.size {
    end = at + jobs_of_first_leg(plan.jobs[at..]).size
    cost = plan.jobs[at..end].sum(job => Int(job.cost))
    if total + cost > most_cost and start < at {
      tasks.push(Task { start, end: at })
      (start, total) = (at, 0)
    }

    total += cost
    if cost > most_cost {
      step_count = Int(track.legs[plan.jobs[at].later].size) - 1
      shares = min(cost.ceil_div(most_cost), step_count)
      for n in 0..shares {
        (first_place, end_place) = (n * step_count / shares, (n + 1) * step_count / shares)
        tasks.push(Task { start, end, first_place, end_place })
      }

      (start, total) = (end, 0)
    }

    at = end
  }

  if start < at { tasks.push(Task { start, end: at }) }
  tasks
}

fn jobs_of_first_leg(jobs: [Job]) -> [Job] {
  jobs[..(jobs.find_where(job => job.later != jobs[0].later) else jobs.size)]
}

// Visits the task's later segments in order, each with the ids of the earlier ones that it crosses.
// Those are in order too, and among them are a few that it doesn't cross.
pub inline fn Search.run(self, track: Track, task: Task, visit: fn(SegmentId, [Int])) {
  var finder = Finder { task }, rest = @plan.jobs[task.start..task.end]
  while not rest.is_empty() {
    (later, count) = (rest[0].later, jobs_of_first_leg(rest).size)
    finder.run(track, @plan, rest, count)
    rest = rest[count..]
    for place in set_bits(replace(edit finder.places, 0)) {
      edit found = finder.found[place]
      visit(segment_id(later, place), found[..sort_distinct(edit found)])
      found.clear()
    }
  }
}

// Moves one of each id to the start, in order, and returns how many those are.
inline fn sort_distinct(edit ids: [Int]) -> Int {
  // No earlier segment is passed on twice, none is lost, and none is made up.
  claim 0 <= result <= ids.size and every j in 0..result {
    every i in 0..j { ids[i] < ids[j] }
  }

  claim every id: Int { ids[..result].has(id) == (old ids).has(id) }

  if ids.size < 2 { return ids.size }
  numbers.sort_ints(edit ids)
  spec sorted = ids
  var count = 1, before = ids[0]
  for n in 1..ids.size {
    invariant 1 <= count <= n and ids.size == sorted.size and before == sorted[n - 1]
    invariant ids[count - 1] == before and every i in n..ids.size { ids[i] == sorted[i] }
    invariant every j in 0..count {
      every i in 0..j { ids[i] < ids[j] }
    }

    invariant every id: Int { ids[..count].has(id) == sorted[..n].has(id) }

    id = ids[n]
    ids[count] = id
    count += Int(id != before)
    before = id
  }

  count
}

// `found` has the candidates for each place in the later leg, and `places` says which have any.
type Finder {
  task: Task,
  found: List<List<Int>> = List.filled(most_fixes, []),
  places: u64 = 0,
  tested: [u64; 64] = [u64.max_value(); 64],
  later: Path = Path {},
  earlier: Path = Path {},
}

// Does the first `count` jobs, which are one later leg's.
fn Finder.run(edit self, track: Track, plan: Plan, jobs: [Job], count: Int) {
  id = jobs[0].later
  var is_unpacked = false
  for n in 0..count {
    prefetch(track, plan, jobs[n..])
    match jobs[n].work {
      :visit(visit) => @visit(plan.leaves[visit.leaf], visit, track.legs[id].opens)
      :partner(other) => {
        // Testing a partner again does no harm, so this only has to catch most repeats.
        pair = (u64(id) << 32) | other
        if replace(edit @tested[other % 64], pair) == pair { continue }
        if not replace(edit is_unpacked, true) { track.unpack(id, edit @later) }
        @test_partner(track, other, id)
      }
    }
  }
}

// Asks for what the jobs further on will read: first a leg's header, and then its bytes.
inline fn prefetch(track: Track, plan: Plan, jobs: [Job]) {
  if jobs.get(12) is some(far) and far.work is :partner(other) {
    for id in [far.later, other] {
      track.legs.prefetch(id)
      track.legs.prefetch(id + 1)
      track.outlines.prefetch(id)
    }
  }

  some(job) = jobs.get(3) else return
  match job.work {
    :visit(visit) => plan.leaves[visit.leaf].prefetch(visit.start)
    :partner(other) => for id in [job.later, other] { track.prefetch_leg(id) }
  }
}

simd fn Finder.visit(edit self, leaf: Leaf, visit: Visit, opens: Bool) {
  simd512.enable()
  for n in Int(visit.start)..Int(visit.start) + visit.count {
    place = place_of(leaf.id(n))
    if not (@task.first_place <= place < @task.end_place) { continue }
    leaf.add_candidates(n, opens and place == 0, edit @found[place])
    @places |= u64(Int(not @found[place].is_empty())) << place
  }
}

simd fn Finder.test_partner(edit self, track: Track, earlier: LegId, later: LegId) {
  simd512.enable()
  wanted = first_bits(@task.end_place) & ~first_bits(@task.first_place)
  places = @later.steps_near(track.outlines[earlier].bounds) & wanted
  if places == 0 { return }

  track.unpack(earlier, edit @earlier)
  is_short = track.outlines[earlier].is_short and track.outlines[later].is_short
  var own = Block.new(), others = Block.new()
  own.set_path(@later.xs, @later.ys)
  others.set_path(@earlier.xs, @earlier.ys)
  for place in set_bits(places) {
    // Consecutive segments never cross.
    count = if earlier == later { max(place - 1, 0) } else { @earlier.step_count }
    lanes = if is_short {
      others.candidates(count, own.probe(place, place == 0 and @later.opens))
    } else {
      @crossed_steps(place, count)
    }

    @places |= u64(Int(lanes != 0)) << place
    for lane in set_bits(lanes) { @found[place].push(segment_id(earlier, lane)) }
  }
}

// Returns which of the earlier leg's first `count` steps a later one crosses, at any length.
fn Finder.crossed_steps(self, place: Int, count: Int) -> u64 {
  segment = @later.segment(place)
  var crossed: u64 = 0
  for lane in set_bits(@earlier.steps_near(segment.bounds()) & first_bits(count)) {
    is_crossed = geometry.crossing(@earlier.segment(lane), none, segment) is not none
    crossed |= u64(Int(is_crossed)) << lane
  }

  crossed
}
