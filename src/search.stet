// Finds the pairs of segments that may cross, in the order in which crossings are listed.
//
// The work is cut into tasks by the later segment, so their results need no merging. A pair may be
// found in several cells, but always in the same task, which passes it on once.
part proofs/search

import cpu/simd512
import sorted/numbers
import ./bits { first_bits, set_bits }
import ./cell { Level }
import ./crowd { Leaf, leaf_has_steps }
import ./geometry
import ./grid
import ./leg { Path, most_fixes }
import ./plan { Job, Limits, Plan, Visit }
import ./sieve { Block }
import ./track {
  LegId, Pair, SegmentId, Track, crossing_passes_quick_tests, crossing_passes_sieve, leg_of,
  place_of, step_is_in_outline, segment_id,
}

// Costs are in pairs for the sieve.
const task_cost = 100_000

pub type Search { track: read Track, plan: Plan, pub readonly tasks: List<Task> }
  claim @plan.is_for(@track) and share(@tasks, @plan.jobs, @plan.jobs.size, @track)

// The jobs from `start` up to `end`, for the later segments at some of the places in their legs.
pub data Task { start: Int, end: Int, first_place: Int = 0, end_place: Int = most_fixes }

// The task searches for this later segment.
spec fn Task.owns(self, id: SegmentId, jobs: [Job]) -> Bool {
  @first_place <= place_of(id) < @end_place
    and any n in @start..@end { jobs.get(n)?.later == leg_of(id) }
}

// Each crossing belongs to a task.
pub proof fn every_crossing_has_a_task(search: Search, pair: Pair) {
  require pair.earlier < pair.later, search.track.crosses(pair)
  claim any task in search.tasks { task.owns(pair.later, search.plan.jobs) }

  prove every n, job in search.plan.jobs {
    if job.later == leg_of(pair.later) {
      any task in search.tasks { task.owns(pair.later, search.plan.jobs) }
    }
  } by {
    prove has_task(search.tasks, n, place_of(pair.later))
  }
}

// The tasks are in the order of their segments, so no crossing belongs to two.
pub proof fn tasks_are_in_order(
  search: Search,
  first: Int,
  second: Int,
  a: SegmentId,
  b: SegmentId,
) {
  require 0 <= first < second < search.tasks.size
  require search.tasks[first].owns(a, search.plan.jobs),
    search.tasks[second].owns(b, search.plan.jobs)
  claim a < b
}

pub fn Search.new(track: Track) -> Search {
  claim identical(result.track, track)

  Search.with_limits(track, grid.fitting_level(track), Limits {}, task_cost)
}

fn Search.with_limits(track: Track, level: Level, limits: Limits, most_cost: Int) -> Search {
  claim identical(result.track, track)

  plan = Plan.new(track, level, limits)
  Search { track, tasks: tasks_of(track, plan, most_cost), plan }
}

// A leg that costs more than a task should is shared among several.
fn tasks_of(track: Track, plan: Plan, most_cost: Int) -> List<Task> {
  require most_cost > 0
  claim share(result, plan.jobs, plan.jobs.size, track)

  var tasks = List<Task>(), start = 0, total = 0, at = 0
  while at < plan.jobs.size {
    invariant 0 <= start <= at <= plan.jobs.size
      and is_seam(plan.jobs, start)
      and is_seam(plan.jobs, at)
    invariant share(tasks, plan.jobs, start, track) and total >= 0

    end = at + jobs_of_first_leg(plan.jobs[at..]).size
    cost = plan.jobs[at..end].sum(job => Int(job.cost))
    if total + cost > most_cost and start < at {
      tasks.push(Task { start, end: at })
      (start, total) = (at, 0)
    }

    total += cost
    if cost > most_cost {
      add_shares(edit tasks, track, plan.jobs, start, end, cost.ceil_div(most_cost))
      (start, total) = (end, 0)
    }

    at = end
  }

  if start < at { tasks.push(Task { start, end: at }) }
  tasks
}

// Adds about `count` tasks for one leg's jobs, each with some of its steps.
fn add_shares(edit tasks: List<Task>, track: Track, jobs: [Job], start: Int, end: Int, count: Int) {
  proved require count > 0, 0 <= start < end <= jobs.size, is_seam(jobs, start), is_seam(jobs, end)
  proved require share(tasks, jobs, start, track),
    every n in start..end { jobs[n].later == jobs[start].later }
  claim share(tasks, jobs, end, track)

  step_count = Int(track.legs[jobs[start].later].size) - 1
  shares = min(count, step_count)
  var first_place = 0
  for n in 0..shares {
    invariant first_place == n * step_count / shares
      and (old tasks).is_prefix_of(tasks)
      and are_in_order(tasks, jobs, end)
    invariant every at in start..end {
      every place in 0..first_place { has_task(tasks, at, place) }
    }

    end_place = (n + 1) * step_count / shares
    tasks.push(Task { start, end, first_place, end_place })
    first_place = end_place
  }
}

fn jobs_of_first_leg(jobs: [Job]) -> [Job] {
  claim result.is_prefix_of(jobs)
    and (result.size > 0 or jobs.is_empty())
    and every job in result { job.later == jobs[0].later }
  claim result.size == jobs.size or jobs[result.size].later != jobs[0].later

  jobs[..(jobs.find_where(job => job.later != jobs[0].later) else jobs.size)]
}

// Visits the task's later segments in order, each with the ids of the earlier ones that it crosses.
// Those are in order too, and among them are a few that it doesn't cross. For proofs, it returns
// the pairs that it visited.
pub inline fn Search.run(self, task: Task, visit: fn(SegmentId, [Int])) -> ProofOnly<List<Pair>> {
  // Each of the task's crossings is passed on, and no pair twice.
  claim if @tasks.has(task) {
    every pair: Pair {
      if pair.earlier < pair.later and @track.crosses(pair) and task.owns(pair.later, @plan.jobs) {
        result.has(pair)
      }
    }
  }

  claim are_in_table_order(result) and every pair in result {
    pair.earlier < pair.later and @track.has_steps(pair) and task.owns(pair.later, @plan.jobs)
  }

  jobs = @plan.jobs[task.start..task.end]
  var finder = Finder { task }, at = 0
  var passed: ProofOnly<List<Pair>> = proof_only([])
  while at < jobs.size {
    // The jobs are in order of their legs, so what has been passed on comes before the next leg's.
    invariant are_in_table_order(passed) and every pair in passed {
      pair.earlier < pair.later
        and @track.has_steps(pair)
        and task.owns(pair.later, @plan.jobs)
        and (at == jobs.size or leg_of(pair.later) < jobs[at].later)
    }

    invariant every pair: Pair {
      every n in 0..at {
        if task.wants(pair, @track) and jobs[n].covers(pair, @plan.leaves, @track) {
          passed.has(pair)
        }
      }
    }

    (later, count) = (jobs[at].later, jobs_of_first_leg(jobs[at..]).size)
    finder.run(@track, @plan, jobs[at..], count)
    finder.pass_on(later, visit, edit passed, proof_only(@track))
    at += count
  }

  prove every pair: Pair {
    every n, job in @plan.jobs {
      if @tasks.has(task)
          and task.owns(pair.later, @plan.jobs)
          and job.later == leg_of(pair.later) {
        task.start <= n < task.end and jobs[n - task.start] == job
      }
    }
  }

  passed
}

// Visits each of the leg's segments that has candidates, and forgets them.
inline fn Finder.pass_on(
  edit self,
  id: LegId,
  visit: fn(SegmentId, [Int]),
  edit passed: ProofOnly<List<Pair>>,
  track: ProofOnly<Track>,
) {
  proved require @is_sound(track, id),
    are_in_table_order(passed),
    every pair in passed { leg_of(pair.later) < id }
  claim @is_clear() and @places == 0 and @task == old @task
  claim (old self).has_passed(passed, old passed, track, id, most_fixes)

  places = replace(edit @places, 0)
  for place in set_bits(places) {
    invariant _rest.mask == places
      and (old self).has_passed(passed, old passed, track, id, _rest.done)
    invariant @found.size == most_fixes and every n in 0..most_fixes {
      if n < _rest.done { @found[n].is_empty() } else { @found[n] == (old @found)[n] }
    }

    edit found = @found[place]
    count = sort_distinct(edit found)
    prove track.are_before(found[..count], segment_id(id, place)) by {
      prove every own in found[..count] { (old @found)[place].has(own) }
    }

    spec before = passed
    report(segment_id(id, place), found[..count], visit, edit passed)
    proof place_is_passed(old self, passed, before, old passed, found[..count], track, id, place)
    found.clear()
  }
}

// This is the only call of `visit`, and notes what it was given.
inline fn report(
  later: SegmentId,
  earliers: [Int],
  visit: fn(SegmentId, [Int]),
  edit passed: ProofOnly<List<Pair>>,
) {
  proved require every id in earliers { 0 <= id < later }
  claim passed == old passed + pairs_of(earliers, later)

  visit(later, earliers)
  passed = proof_only(passed + pairs_of(earliers, later))
}

// Moves one of each id to the start, in order, and returns how many those are.
inline fn sort_distinct(edit ids: [Int]) -> Int {
  // No earlier segment is passed on twice, none is lost, and none is made up.
  claim 0 <= result <= ids.size and every j in 0..result {
    every i in 0..j { ids[i] < ids[j] }
  }

  claim every id: Int { ids[..result].has(id) == (old ids).has(id) }

  if ids.size < 2 { return ids.size }
  numbers.sort_ints(edit ids)
  spec sorted = ids
  var count = 1, before = ids[0]
  for n in 1..ids.size {
    invariant 1 <= count <= n and ids.size == sorted.size and before == sorted[n - 1]
    invariant ids[count - 1] == before and every i in n..ids.size { ids[i] == sorted[i] }

    invariant every id: Int { ids[..count].has(id) == sorted[..n].has(id) }

    id = ids[n]
    ids[count] = id
    count += Int(id != before)
    before = id
  }

  count
}

// `found` has the candidates for each place in the later leg, and `places` says which have any.
type Finder {
  task: Task,
  found: List<List<Int>> = List.filled(most_fixes, []),
  places: u64 = 0,
  tested: [LegId; 64] = [0; 64],
  later: Path = Path {},
  earlier: Path = Path {},
}

// Does the first `count` jobs, which are one later leg's.
fn Finder.run(edit self, track: Track, plan: Plan, jobs: [Job], count: Int) {
  proved require 0 < count <= jobs.size, @is_clear(), @places == 0
  proved require every n in 0..count {
    jobs[n].later == jobs[0].later and jobs[n].is_sound(plan.leaves, track)
  }

  claim @is_sound(track, jobs[0].later) and @task == old @task
  claim every n in 0..count { @has_done(jobs[n], plan.leaves, track) }

  id = jobs[0].later
  var slots: u64 = 0  // Those of `tested` that have a partner of this leg's.
  for n in 0..count {
    invariant @is_sound(track, id)
      and @task == old @task
      and (slots == 0 or track.is_unpacked(id, @later))
    invariant every done in 0..n { @has_done(jobs[done], plan.leaves, track) }
    invariant every k in 0..64 {
      if has_bit(slots, k) { @has_partner(track, @tested[k], id) }
    }

    prefetch(track, plan, jobs[n..])
    match jobs[n].work {
      :visit(visit) => @visit(track, plan.leaves[visit.leaf], visit, proof_only(id))
      :partner(other) => {
        // Testing a partner again does no harm, so this only has to catch most repeats.
        slot = Int(other % 64)
        if (slots >> slot) & 1 == 1 and @tested[slot] == other { continue }
        if slots == 0 { track.unpack(id, edit @later) }
        @test_partner(track, other, id)
        (slots, @tested[slot]) = (slots | (u64(1) << slot), other)
      }
    }
  }
}

// Asks for what the jobs further on will read: first a leg's header, and then its bytes.
inline fn prefetch(track: Track, plan: Plan, jobs: [Job]) {
  if jobs.get(12) is some(far) and far.work is :partner(other) {
    for id in [far.later, other] {
      track.legs.prefetch(id)
      track.legs.prefetch(id + 1)
      track.outlines.prefetch(id)
    }
  }

  some(job) = jobs.get(3) else return
  match job.work {
    :visit(visit) => plan.leaves[visit.leaf].prefetch(visit.start)
    :partner(other) => for id in [job.later, other] { track.prefetch_leg(id) }
  }
}

simd fn Finder.visit(edit self, track: Track, leaf: Leaf, visit: Visit, id: ProofOnly<LegId>) {
  spec end = visit.start + visit.count
  proved require @is_sound(track, id),
    leaf.is_of(track),
    every n in Int(visit.start)..end { n < leaf.size and leg_of(leaf.members[n].id) == id }
  claim @adds_to(old self, track, id) and @has_visited(track, leaf, visit.start, end)

  simd512.enable()
  proof leaf_has_steps(leaf, track)
  for n in Int(visit.start)..Int(visit.start) + visit.count {
    invariant @adds_to(old self, track, id) and @has_visited(track, leaf, visit.start, n)

    place = place_of(leaf.id(n))
    if not (@task.first_place <= place < @task.end_place) { continue }
    spec before = self
    leaf.add_candidates(track, n, edit @found[place])
    @places |= u64(Int(not @found[place].is_empty())) << place
    proof place_gains_steps(self, before, track, id, place)
  }
}

simd fn Finder.test_partner(edit self, track: Track, earlier: LegId, later: LegId) {
  proved require @is_sound(track, later), track.is_unpacked(later, @later), earlier <= later
  claim @adds_to(old self, track, later) and @has_partner(track, earlier, later)

  simd512.enable()
  wanted = first_bits(@task.end_place) & ~first_bits(@task.first_place)
  places = @later.steps_near(track.outlines[earlier].bounds) & wanted
  prove every place in 0..64 {
    if has_bit(places, place) {
      @task.first_place <= place < min(@task.end_place, @later.step_count)
    }
  }

  prove every pair: Pair {
    if @task.wants(pair, track) and is_between(pair, earlier, later) {
      has_bit(places, place_of(pair.later))
    }
  } by {
    crossing_passes_quick_tests(track, pair)
    step_is_in_outline(track, earlier, place_of(pair.earlier))
  }

  if places == 0 { return }

  track.unpack(earlier, edit @earlier)
  is_short = track.outlines[earlier].is_short and track.outlines[later].is_short
  var own = Block.new(), others = Block.new()
  own.set_path(@later.xs, @later.ys)
  others.set_path(@earlier.xs, @earlier.ys)
  for place in set_bits(places) {
    invariant _rest.mask == places and @adds_to(old self, track, later)
    invariant every pair: Pair {
      if @task.wants(pair, track)
          and is_between(pair, earlier, later)
          and place_of(pair.later) < _rest.done {
        @has(pair)
      }
    }

    // Consecutive segments never cross.
    count = if earlier == later { max(place - 1, 0) } else { @earlier.step_count }
    probe = own.probe(place, place == 0 and @later.opens)
    lanes = if is_short { others.candidates(count, probe) } else { @crossed_steps(place, count) }
    prove every pair: Pair {
      if @task.wants(pair, track)
          and is_between(pair, earlier, later)
          and place_of(pair.later) == place {
        has_bit(lanes, place_of(pair.earlier))
      }
    } by {
      crossing_passes_quick_tests(track, pair)
      prove track.step(pair.earlier) == @earlier.segment(place_of(pair.earlier))
        and track.step(pair.later) == @later.segment(place)
      prove place_of(pair.earlier) < count
      if is_short {
        step_is_in_outline(track, earlier, place_of(pair.earlier))
        step_is_in_outline(track, later, place)
        crossing_passes_sieve(track, pair, probe)
      }
    }

    spec before = self
    add_lanes(edit @found[place], earlier, lanes)
    @places |= u64(Int(not @found[place].is_empty())) << place
    prove track.gains_steps(@found[place], before.found[place], segment_id(later, place))
    proof place_gains_steps(self, before, track, later, place)
  }
}

// Adds the leg's steps at the places that the mask has.
inline fn add_lanes(edit found: List<Int>, id: LegId, lanes: u64) {
  claim has_lanes(found, old found, id, lanes, 64)

  for lane in set_bits(lanes) {
    invariant _rest.mask == lanes and has_lanes(found, old found, id, lanes, _rest.done)

    found.push(segment_id(id, lane))
  }
}

// Returns which of the earlier leg's first `count` steps a later one crosses, at any length.
fn Finder.crossed_steps(self, place: leg.Place, count: Size) -> u64 {
  claim every k in 0..64 {
    has_bit(result, k) == (k < count and is_crossed_step(@earlier, k, @later.segment(place)))
  }

  segment = @later.segment(place)
  near = @earlier.steps_near(segment.bounds()) & first_bits(count)
  var crossed: u64 = 0
  for lane in set_bits(near) {
    invariant _rest.mask == near and every k in 0..64 {
      has_bit(crossed, k) == (k < min(count, _rest.done) and is_crossed_step(@earlier, k, segment))
    }

    is_crossed = geometry.crossing(@earlier.segment(lane), none, segment) is not none
    crossed |= u64(Int(is_crossed)) << lane
  }

  crossed
}
