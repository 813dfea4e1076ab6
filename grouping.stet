// Chooses which fields are stored together.
//
// Fields that exactly the same loops use start out as one cluster. Then, for as long as merging two
// clusters would lower the loops' estimated cost, the two that would lower it most are merged.

import ./description { Field, Loop, have_same_loops, is_used }

// What a loop pays for each group that it follows, in bytes for each record. It's an estimate,
// which comes to one cache line for each block.
const stream_cost = 2.0

// What a loop does with a cluster, and how many times that moves the cluster's bytes. A block that
// changes is written back whole, so a write costs more than a read.
table Access | trips: Int {
  ignores    | 0
  reads      | 1
  writes     | 2
}

// `size` is in bytes for each record, and `accesses` has an item for each loop. Costs are floats
// because they're only compared, and their products could overflow an integer.
type Cluster {
  size: F64,
  accesses: List<Access>,
  // The numbers of the loops that use it.
  users: List<Size>,
  // How many times each of its bytes is moved, in all the runs of those loops.
  trips: F64,
}

type Merge { saving: F64, first: Int, second: Int } where first < second

// For each cluster that hasn't been retired, the merges with later ones that would save something.
// Retiring a cluster drops all of its own at once.
type Offers = Map<Int, Heap<Merge>>

// Returns a label for each field. Fields with the same label go in one group, and those that no
// loop uses have none.
pub fn label_fields(fields: [Field], loops: [Loop]) -> List<Int?> {
  claim result.size == fields.size
  claim every i in 0..fields.size { (result[i] is not none) == is_used(fields[i], loops) }
  claim every i in 0..fields.size {
    every j in 0..fields.size {
      if have_same_loops(fields[i], fields[j], loops) { result[i] == result[j] }
    }
  }

  accesses = accesses_by_name(fields, loops)
  users = fields.map(field => accesses[field.name].map(access => access is not :ignores))

  var clusters = Map<List<Bool>, Cluster>()
  for i, field in fields {
    invariant every key, _ in clusters { key.has(true) }
    invariant every done in 0..i {
      if users[done].has(true) { clusters.has(users[done]) }
    }

    if not users[i].has(true) { continue }
    alone = Cluster(F64(field.size), accesses[field.name], loops)
    clusters[users[i]] = if clusters.get(users[i]) is some(others) {
      others.merged(alone, loops)
    } else {
      alone
    }
  }

  merged_into = merge_clusters(clusters.values(), loops)
  users.map(key => clusters.position(key).map(cluster => merged_into[cluster]))
}

// Returns what each loop does with each field. Searching a loop's names for every field would take
// minutes in a wide table, so this goes through them once.
fn accesses_by_name(fields: [Field], loops: [Loop]) -> Map<Text, List<Access>> {
  var accesses = Map<Text, List<Access>>()
  for field in fields {
    accesses[field.name] = List.filled(loops.size, Access.ignores)
  }

  for i, pass in loops {
    for name in pass.reads { accesses[name][i] = :reads }
    for name in pass.writes { accesses[name][i] = :writes }
  }

  accesses
}

// Returns a number for each cluster, which is the same for those that should be merged.
fn merge_clusters(take clusters: List<Cluster>, loops: [Loop]) -> List<Int> {
  // A merge adds a new cluster and retires two, so a saving never has to be worked out again.
  var labels = List.filled_by(clusters.size, i => i)
  var offers = Offers()
  for i in 0..clusters.size { offer_merges(clusters, i, loops, edit offers) }

  // Each merge leaves one cluster fewer.
  for _ in 1..labels.size {
    Merge { first, second, .. } = best_merge(edit offers) else break
    _ = offers.swap_remove(first)
    _ = offers.swap_remove(second)

    merged = clusters.size
    clusters.push(clusters[first].merged(clusters[second], loops))
    offer_merges(clusters, merged, loops, edit offers)
    for edit label in labels {
      if label == first or label == second { label = merged }
    }
  }

  labels
}

// Drops the offers for clusters that have been retired since, as they come up.
fn best_merge(edit offers: Offers) -> Merge? {
  var best: Merge? = none
  live = Set.of(offers.keys())
  for _, edit merges in offers {
    while merges.peek() is some(merge) and not live.has(merge.second) {
      decreases merges.size

      merges.pop(is_better)
    }

    merge = merges.peek() else continue
    if best is some(other) and is_better(other, merge) { continue }
    best = merge
  }

  best
}

fn offer_merges(clusters: [Cluster], second: Int, loops: [Loop], edit offers: Offers) {
  for first, edit merges in offers {
    saving = saving_of(clusters[first], clusters[second], loops)
    if saving > 0.0 { merges.push(Merge { saving, first, second }, is_better) }
  }

  offers[second] = Heap()
}

// Ties go to the earlier clusters, so that the grouping doesn't depend on how the heap works.
fn is_better(a: Merge, b: Merge) -> Bool {
  if a.saving != b.saving { a.saving > b.saving } else { (a.first, a.second) < (b.first, b.second) }
}

fn Cluster.new(size: F64, take accesses: List<Access>, loops: [Loop]) -> Cluster {
  var users = List<Size>(), trips = 0.0
  for i, pass in loops {
    if accesses[i] is :ignores { continue }
    users.push(i)
    trips += F64(pass.runs) * F64(accesses[i].trips)
  }

  Cluster { size, accesses, users, trips }
}

fn Cluster.merged(self, other: Cluster, loops: [Loop]) -> Cluster {
  accesses = List.filled_by(@accesses.size, i => {
    if @accesses[i].trips > other.accesses[i].trips { @accesses[i] } else { other.accesses[i] }
  })

  Cluster(@size + other.size, accesses, loops)
}

// Returns how much a merge would lower the loops' cost. Every pair of clusters comes here, so it
// only looks at the loops of the one that has fewer.
fn saving_of(a: Cluster, b: Cluster, loops: [Loop]) -> F64 {
  // A loop that uses any of a cluster's fields pays for all of them, so each would go on the
  // other's trips.
  var saving = -(a.size * b.trips + b.size * a.trips)

  // But a loop that uses both would follow one group fewer, and make the trips that they share
  // once.
  fewer = if a.users.size < b.users.size { a.users[..] } else { b.users[..] }
  for i in fewer {
    shared = min(a.accesses[i].trips, b.accesses[i].trips)
    if shared > 0 {
      saving += F64(loops[i].runs) * (stream_cost + (a.size + b.size) * F64(shared))
    }
  }

  saving
}
