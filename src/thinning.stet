// Which builds to give up when space runs short.
import ./names { Change, Platform }

pub data Holding {
  platform: Platform,
  change: Change,
  size: Size,
  is_usable: Bool,
  is_protected: Bool,
}

// The positions of the nearest usable builds of the same platform that are still held.
data Neighbors { older: Size? = none, newer: Size? = none }

// Candidates go in order of these fields, so a tie goes to the older change.
data Candidate { gap: Int, change: Change, at: Size }
Candidate is Ordered

// Returns the positions of the builds to remove so as to free `bytes`, in the order that they were
// chosen, or none if that much can't be freed. `holdings` is in order of platform and then change.
//
// Each step takes the build that leaves the narrowest gap, given those already taken.
pub fn plan(holdings: [Holding], bytes: Size) -> List<Size>? {
  claim if result is some(places) {
    every at in places { at < holdings.size and not holdings[at].is_protected }
  }

  var neighbors = find_neighbors(holdings), queue = Heap<Candidate>()
  for at, holding in holdings {
    gap = gap_without(holdings, neighbors, at) else continue
    queue.push(Candidate { gap, change: holding.change, at }, (a, b) => a < b)
  }

  var removed = List<Size>(), freed = 0
  while freed < bytes {
    candidate = try queue.pop((a, b) => a < b)
    gap = gap_without(holdings, neighbors, candidate.at) else panic("a candidate stays removable")

    // Gaps only grow, so one that has grown since it was queued just has to wait for its new turn.
    if gap > candidate.gap {
      queue.push(Candidate { ..candidate, gap }, (a, b) => a < b)
      continue
    }

    unlink(edit neighbors, candidate.at)
    removed.push(candidate.at)
    freed += holdings[candidate.at].size
  }

  removed
}

// Returns the width of the gap that removing this build would leave, or none if it has to stay. A
// platform's oldest and newest usable builds stay, since nothing bounds the gap that they'd leave.
fn gap_without(holdings: [Holding], neighbors: [Neighbors], at: Size) -> Int? {
  if holdings[at].is_protected { return none }
  if not holdings[at].is_usable { return 0 }  // It was no help, so no gap gets wider.
  holdings[try neighbors[at].newer].change - holdings[try neighbors[at].older].change
}

fn find_neighbors(holdings: [Holding]) -> List<Neighbors> {
  var neighbors = List.filled(holdings.size, Neighbors {}), last_usable: Size? = none
  for at, holding in holdings {
    if not holding.is_usable { continue }
    if last_usable is some(older) and holdings[older].platform == holding.platform {
      neighbors[at].older = older
      neighbors[older].newer = at
    }

    last_usable = at
  }

  neighbors
}

fn unlink(edit neighbors: List<Neighbors>, at: Size) {
  Neighbors { older, newer } = neighbors[at]
  if older is some(other) { neighbors[other].newer = newer }
  if newer is some(other) { neighbors[other].older = older }
}
