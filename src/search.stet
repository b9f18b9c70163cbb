// Finds the pairs of segments that may cross, in the order in which crossings are listed.
//
// The work is cut into tasks by the later segment, so their results need no merging. A pair may be
// found in several cells, but always in the same task, which passes it on once.
import masks
import cpu/simd512
import sorted/numbers
import ./bits { first_bits }
import ./cell { Level }
import ./crowd { Leaf }
import ./geometry
import ./grid
import ./leg { Path, most_fixes }
import ./plan { Job, Limits, Plan, Visit }
import ./sieve { Block }
import ./track { LegId, SegmentId, Track, place_of, segment_id }

// Costs are in pairs for the sieve.
const task_cost = 100_000
const partner_cost = 200

pub data Pair { earlier: SegmentId, later: SegmentId }

pub type Search { plan: Plan, pub readonly tasks: List<Task> }

// The jobs from `start` up to `end`, for the later segments at some of the places in their legs.
pub data Task { start: Int, end: Int, first_place: Int = 0, end_place: Int = most_fixes }

pub fn Search.new(track: Track) -> Search {
  Search.with_limits(track, grid.fitting_level(track), Limits {}, task_cost)
}

fn Search.with_limits(track: Track, level: Level, limits: Limits, most_cost: Int) -> Search {
  plan = Plan.new(track, level, limits)
  Search { tasks: tasks_of(plan, most_cost), plan }
}

// A leg that costs more than a task should is shared among several.
fn tasks_of(plan: Plan, most_cost: Int) -> List<Task> {
  var tasks = List<Task>(), start = 0, total = 0, at = 0
  while at < plan.jobs.size {
    end = at + jobs_of_first_leg(plan.jobs[at..]).size
    cost = plan.jobs[at..end].sum(job => match job.work {
      :partner(_) => partner_cost
      :visit(visit) => plan.leaves[visit.leaf].cost(visit.start, visit.end)
    })

    if total + cost > most_cost and start < at {
      tasks.push(Task { start, end: at })
      (start, total) = (at, 0)
    }

    total += cost
    if cost > most_cost {
      shares = min(cost.ceil_div(most_cost), most_fixes)
      for n in 0..shares {
        (first_place, end_place) = (n * most_fixes / shares, (n + 1) * most_fixes / shares)
        tasks.push(Task { start, end, first_place, end_place })
      }

      (start, total) = (end, 0)
    }

    at = end
  }

  if start < at { tasks.push(Task { start, end: at }) }
  tasks
}

fn jobs_of_first_leg(jobs: [Job]) -> [Job] {
  jobs[..(jobs.find_where(job => job.later != jobs[0].later) else jobs.size)]
}

// Visits the task's later segments in order, each with the ids of the earlier ones that it crosses.
// Those are in order too, and among them are a few that it doesn't cross.
pub inline fn Search.run(self, track: Track, task: Task, visit: fn(SegmentId, [u64])) {
  var finder = Finder { task }, rest = @plan.jobs[task.start..task.end]
  while not rest.is_empty() {
    jobs = jobs_of_first_leg(rest)
    rest = rest[jobs.size..]
    finder.run(track, @plan, jobs)
    while finder.places != 0 {
      place = masks.first_set_bit(finder.places)
      finder.places = masks.clear_first_set_bit(finder.places)
      edit found = finder.found[place]
      if not found.is_sorted() { numbers.sort_u64s(edit found) }
      found.dedup()
      visit(segment_id(jobs[0].later, place), found)
      found.clear()
    }
  }
}

// `found` has the candidates for each place in the later leg, and `places` says which have any.
type Finder {
  task: Task,
  found: List<List<u64>> = List.filled(most_fixes, []),
  places: u64 = 0,
  later: Path = Path {},
  earlier: Path = Path {},
}

// Does the jobs of one later leg.
fn Finder.run(edit self, track: Track, plan: Plan, jobs: [Job]) {
  id = jobs[0].later
  if jobs.any(job => job.work is :partner(_)) { track.unpack(id, edit @later) }
  for job in jobs {
    match job.work {
      :visit(visit) => @visit(plan.leaves[visit.leaf], visit, track.legs[id].opens)
      :partner(other) => {
        track.unpack(other, edit @earlier)
        @test_partner(track, other, id)
      }
    }
  }
}

simd fn Finder.visit(edit self, leaf: Leaf, visit: Visit, opens: Bool) {
  simd512.enable()
  for n in Int(visit.start)..visit.end {
    place = place_of(leaf.ids[n])
    if not (@task.first_place <= place < @task.end_place) { continue }
    leaf.add_candidates(n, opens and place == 0, edit @found[place])
    @places |= u64(Int(not @found[place].is_empty())) << place
  }
}

simd fn Finder.test_partner(edit self, track: Track, earlier: LegId, later: LegId) {
  simd512.enable()
  var places = @later.steps_near(track.outlines[earlier].bounds)
  places &= first_bits(@task.end_place) & ~first_bits(@task.first_place)
  if places == 0 { return }

  is_short = track.outlines[earlier].is_short and track.outlines[later].is_short
  var own = Block.new(), others = Block.new()
  own.set_path(@later.numbers)
  others.set_path(@earlier.numbers)
  while places != 0 {
    place = masks.first_set_bit(places)
    places = masks.clear_first_set_bit(places)

    // Consecutive segments never cross.
    count = if earlier == later { max(place - 1, 0) } else { @earlier.step_count }
    var lanes = if is_short {
      others.candidates(count, own.probe(place, place == 0 and @later.opens))
    } else {
      @crossed_steps(place, count)
    }

    @places |= u64(Int(lanes != 0)) << place
    while lanes != 0 {
      @found[place].push(u64(segment_id(earlier, masks.first_set_bit(lanes))))
      lanes = masks.clear_first_set_bit(lanes)
    }
  }
}

// Returns which of the earlier leg's first `count` steps a later one crosses, at any length.
fn Finder.crossed_steps(self, place: Int, count: Int) -> u64 {
  segment = @later.segment(place)
  var lanes = @earlier.steps_near(segment.bounds()) & first_bits(count), crossed: u64 = 0
  while lanes != 0 {
    lane = masks.first_set_bit(lanes)
    lanes = masks.clear_first_set_bit(lanes)
    if geometry.crossing(@earlier.segment(lane), none, segment) is not none {
      crossed |= u64(1) << lane
    }
  }

  crossed
}
