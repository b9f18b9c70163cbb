// Goes through the cells, and works out what each leg has to be tested against.
//
// In open water, that's the few legs in its cells whose bounds overlap its own. A crowded cell is
// divided into quarters, first by legs and then by segments.
import masks
import parallel
import cpu/simd512
import ./bits { first_bits }
import ./cell { Cell, Level }
import ./crowd { Leaf, Member }
import ./geometry { Bounds }
import ./grid { Grid }
import ./leg { Path }
import ./track { LegId, Track, leg_of, segment_id }

const cells_per_task = 64

// A cell is crowded if it has more than `legs` legs, or if they have more than `partners` partners
// each. It's then divided into cells of up to `segments` segments.
pub data Limits { legs: LegCount = most_legs, partners: Int = 6, segments: Int = 256 }

const most_legs = 256
type LegCount = Int where 0 <= it <= most_legs

// The jobs are in order of their later leg.
pub data Plan { jobs: List<Job> = [], leaves: List<Leaf> = [] }

pub data Job { later: LegId, work: Work }

// A partner is an earlier leg, or the later one itself.
pub type Work = partner(LegId) | visit(Visit)

// The later leg's segments are in a leaf, from `start` up to `end`.
pub data Visit { leaf: u32, start: u32, end: u32 }

pub fn Plan.new(track: Track, level: Level, limits: Limits) -> Plan {
  filed = Grid.new(track, level)
  batches = parallel.filled_by(filed.cell_count().ceil_div(cells_per_task), task => {
    var finder = Finder { limits }
    first = task * cells_per_task
    for number in first..min(first + cells_per_task, filed.cell_count()) {
      finder.search(track, filed.cell(number), filed.legs(number))
    }

    take finder.found
  })

  var found = Found {}
  for batch in take batches { found.append(batch) }
  Found { partners, leaves } = take found
  Plan { jobs: jobs_of(partners, leaves), leaves }
}

fn jobs_of(take partners: List<Job>, leaves: [Leaf]) -> List<Job> {
  var jobs = partners
  for number, leaf in leaves {
    var start = 0
    for end in 1..=leaf.size {
      later = leg_of(leaf.id(start))
      if end < leaf.size and leg_of(leaf.id(end)) == later { continue }
      jobs.push(Job {
        later,
        work: :visit(Visit { leaf: u32(number), start: u32(start), end: u32(end) }),
      })

      start = end
    }
  }

  // Two legs may be partners in several cells.
  parallel.sort_by_int(edit jobs, job => {
    Int(job.later) * (1 << 32) + if job.work is :partner(earlier) { Int(earlier) + 1 } else { 0 }
  })

  jobs.dedup()
  jobs
}

data Found { partners: List<Job> = [], leaves: List<Leaf> = [] }

fn Found.append(edit self, take other: Found) {
  @partners.append(take other.partners)
  @leaves.append(take other.leaves)
}

type Finder { limits: Limits, found: Found = Found {} }

// The recursion goes down a level each time, so it's at most 32 deep.
fn Finder.search(edit self, track: Track, cell: Cell, ids: [LegId]) {
  if ids.size <= @limits.legs and pair_up(track, ids, @limits.partners, edit @found.partners) {
    return
  }

  small_count = ids.count(id => 2 * track.outlines[id].bounds.extent() < cell.side())
  if not cell.gains_by_dividing(small_count, ids.size) {
    crowd.divide(track, cell, members_of(track, cell, ids), @limits.segments, edit @found.leaves)
    return
  }

  limits = @limits
  results = parallel.map(cell.quarters(), quarter => {
    var finder = Finder { limits }
    finder.search(track, quarter, ids.filter(id => quarter.overlaps(track.outlines[id].bounds)))
    take finder.found
  })

  for found in take results { @found.append(found) }
}

// Adds the legs whose bounds overlap as partners, unless there are more than `most` for each leg.
simd fn pair_up(track: Track, ids: [LegId], most: Int, edit partners: List<Job>) -> Bool {
  require ids.size <= most_legs

  simd512.enable()

  var lefts = [i32(0); most_legs], rights = [i32(0); most_legs]
  var bottoms = [i32(0); most_legs], tops = [i32(0); most_legs]
  for n, id in ids {
    Bounds { left, right, bottom, top } = track.outlines[id].bounds
    (lefts[n], rights[n], bottoms[n], tops[n]) = (left, right, bottom, top)
  }

  size_before = partners.size
  for n, later in ids {
    outline = track.outlines[later]
    count = if outline.courses == 0 {
      n + 1
    } else {
      n - Int(outline.holds_course and n > 0 and ids[n - 1] + 1 == later)
    }

    for first in 0..count by 64 {
      var lanes = masks.bitmask_x64(k => {
        at = first + k
        outline.bounds.overlaps(Bounds {
          left: lefts[at],
          right: rights[at],
          bottom: bottoms[at],
          top: tops[at],
        })
      })

      lanes &= first_bits(count - first)
      while lanes != 0 {
        partners.push(Job { later, work: :partner(ids[first + masks.first_set_bit(lanes)]) })
        lanes = masks.clear_first_set_bit(lanes)
      }
    }

    if partners.size - size_before > most * ids.size {
      partners.truncate(size_before)
      return false
    }
  }

  true
}

fn members_of(track: Track, cell: Cell, ids: [LegId]) -> List<Member> {
  var members = List<Member>(), path = Path {}
  for id in ids {
    track.unpack(id, edit path)
    for place in 0..path.step_count {
      segment = path.segment(place)
      if segment.from != segment.to and cell.is_passed_by(segment) {
        members.push(Member { id: segment_id(id, place), segment })
      }
    }
  }

  members
}
