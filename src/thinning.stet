// Which builds to give up when space runs short.
part proofs/thinning

import ./names { Change, Platform }

pub data Holding {
  platform: Platform,
  change: Change,
  size: Size,
  is_usable: Bool,
  is_protected: Bool,
}

// The positions of the nearest usable builds of the same platform that are still held.
data Neighbors { older: Size? = none, newer: Size? = none }

// Candidates go in order of these fields, so a tie goes to the older change.
data Candidate { gap: Int, change: Change, at: Size }
Candidate is Ordered

// Returns the positions of the builds to remove so as to free `bytes`, in the order that they were
// chosen, or none if that much can't be freed. `holdings` is in order of platform and then change.
//
// Each step takes the build that leaves the narrowest gap, given those already taken.
pub fn plan(holdings: [Holding], bytes: Size) -> List<Size>? {
  proved require is_in_order(holdings)
  claim if result is some(places) {
    every at in places { at < holdings.size and not holdings[at].is_protected }
  }

  claim if result is some(places) { are_removable(holdings, places) }

  // It gives up only if all that may go wouldn't be enough, and stops as soon as it has enough.
  claim (result is none) == (removable_bytes(holdings) < bytes)
  claim if result is some(places) {
    bytes_at(holdings, places) >= bytes
      and (places.is_empty() or bytes_at(holdings, places[..places.size - 1]) < bytes)
  }

  claim if result is some(places) {
    every step, at in places { is_next(holdings, places[..step], at) }
  }

  var neighbors = find_neighbors(holdings), queue = first_candidates(holdings, neighbors)
  var removed = List<Size>(), freed = 0
  while freed < bytes {
    // The links and the queue describe the builds that are still held.
    invariant are_linked(holdings, removed, neighbors)
      and is_queue(holdings, removed, neighbors, queue.items())

    // What's been freed and what's still queued add up to all that may go.
    invariant freed == bytes_at(holdings, removed)
    invariant freed + bytes_queued(holdings, queue.items()) == removable_bytes(holdings)

    spec queued = queue.items()
    candidate = try dequeue(edit queue)
    proof popping(holdings, removed, neighbors, queued, candidate, queue.items())
    gap = gap_without(holdings, neighbors, candidate.at) else panic("a candidate stays removable")

    // Gaps only grow, so one that has grown since it was queued just has to wait for its new turn.
    if gap > candidate.gap {
      grown = Candidate { ..candidate, gap }
      spec rest = queue.items()
      enqueue(edit queue, grown)
      proof requeuing(holdings, removed, neighbors, rest, grown, queue.items())
      continue
    }

    proof first_is_next(holdings, removed, neighbors, queued, candidate)
    spec linked = neighbors
    unlink(edit neighbors, candidate.at)
    proof unlinking(holdings, removed, linked, candidate.at, neighbors)
    proof removing(holdings, removed, linked, candidate.at, neighbors, queue.items())
    removed.push(candidate.at)
    freed += holdings[candidate.at].size
  }

  removed
}

// Each platform's builds are together, with the oldest first.
pub spec fn is_in_order(holdings: [Holding]) -> Bool {
  every k in 0..holdings.size {
    every i in 0..k {
      if holdings[i].platform == holdings[k].platform {
        holdings[i].change < holdings[k].change
          and every j in i..k { holdings[j].platform == holdings[k].platform }
      }
    }
  }
}

// Whether `other` is a usable build of the same platform as `at`, and isn't one of those `gone`.
pub spec fn is_edge(holdings: [Holding], gone: [Size], at: Int, other: Int) -> Bool {
  0 <= at < holdings.size
    and 0 <= other < holdings.size
    and holdings[other].is_usable
    and holdings[other].platform == holdings[at].platform
    and not gone.has(other)
}

// Whether the build is neither its platform's oldest nor its newest.
pub spec fn is_inner(holdings: [Holding], at: Int) -> Bool {
  0 < at < holdings.size - 1
    and holdings[at - 1].platform == holdings[at].platform
    and holdings[at + 1].platform == holdings[at].platform
}

// Any build may go, unless it's protected, or is its platform's oldest or newest, or its oldest or
// newest usable one.
pub spec fn may_go(holdings: [Holding], at: Int) -> Bool {
  is_inner(holdings, at)
    and not holdings[at].is_protected
    and (not holdings[at].is_usable
      or ((any older in 0..at { is_edge(holdings, [], at, older) })
        and any newer in at + 1..holdings.size { is_edge(holdings, [], at, newer) }))
}

// Each of them may go, and none is listed twice.
pub spec fn are_removable(holdings: [Holding], places: [Size]) -> Bool {
  every step, at in places {
    may_go(holdings, at) and every earlier in 0..step { places[earlier] != at }
  }
}

// Whether removing `at`, after those that are `gone`, would leave a gap of `width` or less.
pub spec fn leaves_at_most(holdings: [Holding], gone: [Size], at: Int, width: Int) -> Bool {
  0 <= at < holdings.size
    and if not holdings[at].is_usable {
      width >= 0
    } else {
      any older in 0..at {
        is_edge(holdings, gone, at, older) and any newer in at + 1..holdings.size {
          is_edge(holdings, gone, at, newer)
            and holdings[newer].change - holdings[older].change <= width
        }
      }
    }
}

// No other build that may go would leave a narrower gap than `at`, or would win a tie with it.
pub spec fn is_next(holdings: [Holding], gone: [Size], at: Int) -> Bool {
  opaque
  0 <= at < holdings.size and every other in 0..holdings.size {
    every width: Int {
      if may_go(holdings, other)
          and not gone.has(other)
          and leaves_at_most(holdings, gone, other, width) {
        wins_tie = holdings[at].change < holdings[other].change
          or (holdings[at].change == holdings[other].change and at <= other)
        leaves_at_most(holdings, gone, at, if wins_tie { width } else { width - 1 })
      }
    }
  }
}

pub spec fn size_at(holdings: [Holding], at: Int) -> Int {
  if 0 <= at < holdings.size { holdings[at].size } else { 0 }
}

pub spec fn bytes_at(holdings: [Holding], places: [Size]) -> Int {
  places.sum(at => size_at(holdings, at))
}

pub spec fn removable_bytes(holdings: [Holding]) -> Int {
  range_list(0, holdings.size)
    .sum(at => if may_go(holdings, at) { size_at(holdings, at) } else { 0 })
}

fn first_candidates(holdings: [Holding], neighbors: [Neighbors]) -> Heap<Candidate> {
  proved require are_linked(holdings, [], neighbors)
  claim is_heap(result.items(), (a, b) => a < b)
  claim is_queue(holdings, [], neighbors, result.items())
  claim bytes_queued(holdings, result.items()) == removable_bytes(holdings)

  var queue = Heap<Candidate>()
  for at, holding in holdings {
    invariant every it in queue.items() { is_sound(holdings, neighbors, it) }
    invariant every other: Size {
      times_queued(queue.items(), other)
        == if other < at and may_go(holdings, other) { 1 } else { 0 }
    }

    invariant bytes_queued(holdings, queue.items())
      == range_list(0, at).sum(it => if may_go(holdings, it) { size_at(holdings, it) } else { 0 })

    proof links_show_what_may_go(holdings, [], neighbors, at)
    gap = gap_without(holdings, neighbors, at) else continue
    enqueue(edit queue, Candidate { gap, change: holding.change, at })
  }

  queue
}

fn enqueue(edit queue: Heap<Candidate>, candidate: Candidate) {
  proved require is_heap(queue.items(), (a, b) => a < b)
  claim is_heap(queue.items(), (a, b) => a < b)
  claim is_permutation(queue.items(), (old queue).items() + [candidate])

  queue.push(candidate, (a, b) => a < b)
}

fn dequeue(edit queue: Heap<Candidate>) -> Candidate? {
  proved require is_heap(queue.items(), (a, b) => a < b)
  claim is_heap(queue.items(), (a, b) => a < b)
  claim (result is none) == (old queue).items().is_empty()
  claim if result is some(first) {
    is_permutation((old queue).items(), queue.items() + [first])
      and every other in (old queue).items() { not (other < first) }
  }

  queue.pop((a, b) => a < b)
}

// Returns the width of the gap that removing this build would leave, or none if it has to stay. A
// platform's oldest and newest usable builds stay, since nothing bounds the gap that they'd leave.
// So do its oldest and newest of all, since the reports that make them unusable may be mistaken.
fn gap_without(holdings: [Holding], neighbors: [Neighbors], at: Size) -> Int? {
  claim (result is not none) == has_gap(holdings, neighbors, at)
  claim if result is some(gap) { gap == linked_gap(holdings, neighbors, at) }

  if holdings[at].is_protected { return none }
  platform = holdings[at].platform
  if (try holdings.get(at - 1)).platform != platform { return none }
  if (try holdings.get(at + 1)).platform != platform { return none }
  if not holdings[at].is_usable { return 0 }  // It was no help, so no gap gets wider.
  holdings[try neighbors[at].newer].change - holdings[try neighbors[at].older].change
}

fn find_neighbors(holdings: [Holding]) -> List<Neighbors> {
  proved require is_in_order(holdings)
  claim are_linked(holdings, [], result)

  var neighbors = List.filled(holdings.size, Neighbors {}), last_usable: Size? = none
  for at, holding in holdings {
    invariant every j in 0..holdings.size {
      if j >= at or not holdings[j].is_usable {
        neighbors[j].older is none and neighbors[j].newer is none
      }
    }

    invariant if last_usable is some(last) { neighbors[last].newer is none }
    invariant every j in 0..at {
      if holdings[j].is_usable { is_older_link(holdings, [], j, neighbors[j].older) }
    }

    invariant every j in 0..at {
      if holdings[j].is_usable and last_usable != j {
        is_newer_link(holdings, [], j, neighbors[j].newer)
      }
    }

    if not holding.is_usable { continue }
    proof linking(holdings, last_usable, at)
    if last_usable is some(older) and holdings[older].platform == holding.platform {
      neighbors[at].older = older
      neighbors[older].newer = at
    }

    last_usable = at
  }

  neighbors
}

fn unlink(edit neighbors: List<Neighbors>, at: Size) {
  claim is_unlinked(old neighbors, at, neighbors)

  Neighbors { older, newer } = neighbors[at]
  if older is some(other) { neighbors[other].newer = newer }
  if newer is some(other) { neighbors[other].older = older }
}
