// Levels a survey: rejects the wild links, and fits each network of the others by itself.
import parallel
import ./bias { Link }
import ./fit { Correction }
import ./track { LineId }

// Networks are numbered from 1. The residual is in thousandths.
pub data Fitted { network: Int, correction: Correction, residual: Int }

// A line with no kept link isn't fitted.
pub data Level { kept_count: Int, rejected_count: Int, fitted: Fitted? }

// `places` says where each line comes in its network's list.
data Networks { members: List<List<LineId>>, places: List<LineId?> }

fn is_kept(link: Link, limit: Int) -> Bool { -limit <= link.value <= limit }

// Returns the held lines that have no kept link, in order. Nothing is leveled to those.
pub fn idle_holds(links: [List<Link>], limit: Int, is_held: [Bool]) -> List<Int> {
  List
    .filled_by(links.size, line => line)
    .filter(line => is_held[line] and not links[line].any(link => is_kept(link, limit)))
}

// Returns a level for each line, in the order of their ids.
pub fn of_lines(links: [List<Link>], limit: Int, is_held: [Bool]) -> List<Level> {
  kept = links.map(own => own.filter(link => is_kept(link, limit)))
  networks = Networks.new(kept)
  fits = parallel.filled_by(networks.members.size, number => networks.fit(number, kept, is_held))

  var levels = List.filled_by(links.size, line => {
    kept_count = kept[line].size
    Level { kept_count, rejected_count: links[line].size - kept_count, fitted: none }
  })

  for number, lines in networks.members {
    for place, line in lines { levels[line].fitted = fits[number][place] }
  }

  levels
}

fn Networks.new(kept: [List<Link>]) -> Networks {
  var members = List<List<LineId>>(), places: List<LineId?> = List.filled(kept.size, none)
  for first, own in kept {
    if own.is_empty() or places[first] is not none { continue }
    var lines: List<LineId> = [LineId(first)], visited = 0
    places[first] = 0
    while visited < lines.size {
      for link in kept[lines[visited]] {
        if places[link.other] is not none { continue }
        places[link.other] = LineId(lines.size)
        lines.push(link.other)
      }

      visited += 1
    }

    members.push(lines)
  }

  Networks { members, places }
}

// The fit sees only this network's kept links, with its lines numbered by their places.
fn Networks.fit(self, number: Int, kept: [List<Link>], is_held: [Bool]) -> List<Fitted> {
  lines = @members[number]
  links = lines.map(line => kept[line].map(link => {
    Link { ..link, other: @places[link.other] else panic("a linked line is in a network") }
  }))

  corrections = fit.corrections(links, lines.map(line => is_held[line]))
  List.filled_by(lines.size, place => {
    correction = corrections[place]
    var residual = 0
    for link in links[place] {
      residual = max(residual, (link.value + correction - corrections[link.other]).abs())
    }

    Fitted { network: number + 1, correction, residual }
  })
}
