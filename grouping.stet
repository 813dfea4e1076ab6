// Chooses which fields are stored together.
//
// Fields that exactly the same loops use start out as one cluster. Then, for as long as merging two
// clusters would lower the loops' estimated cost, the two that would lower it most are merged.

import ./description { Field, Loop, have_same_loops, is_used }

// What a loop pays for each group that it follows, in bytes for each record. It's an estimate,
// which comes to one cache line for each block.
const stream_cost = 2.0

// What a loop does with a cluster, and how many times that moves the cluster's bytes. A block that
// changes is written back whole, so a write costs more than a read.
table Access | trips: Int {
  ignores    | 0
  reads      | 1
  writes     | 2
}

// `size` is in bytes for each record, and `accesses` has an item for each loop. Costs are floats
// because they're only compared, and their products could overflow an integer.
type Cluster { size: F64, accesses: List<Access> }

type Merge { saving: F64, first: Int, second: Int } where first < second

// Returns a label for each field. Fields with the same label go in one group, and those that no
// loop uses have none.
pub fn label_fields(fields: [Field], loops: [Loop]) -> List<Int?> {
  claim result.size == fields.size
  claim every i in 0..fields.size { (result[i] is not none) == is_used(fields[i], loops) }
  claim every i in 0..fields.size {
    every j in 0..fields.size {
      if have_same_loops(fields[i], fields[j], loops) { result[i] == result[j] }
    }
  }

  users = fields.map(field => loops.map(pass => pass.uses_field(field.name)))

  var clusters = Map<List<Bool>, Cluster>()
  for i, field in fields {
    invariant every key, _ in clusters { key.has(true) }
    invariant every done in 0..i {
      if users[done].has(true) { clusters.has(users[done]) }
    }

    if not users[i].has(true) { continue }
    alone = Cluster.of(field, loops)
    clusters[users[i]] = if clusters.get(users[i]) is some(others) {
      others.merged(alone)
    } else {
      alone
    }
  }

  merged_into = merge_clusters(clusters.values(), loops)
  keys = clusters.keys()
  users.map(key => keys.find(key).map(cluster => merged_into[cluster]))
}

// Returns a number for each cluster, which is the same for those that should be merged.
fn merge_clusters(take clusters: List<Cluster>, loops: [Loop]) -> List<Int> {
  // A merge adds a new cluster and retires two, so a saving never has to be worked out again.
  var labels = List.filled_by(clusters.size, i => i)
  var live = Set<Int>(), merges = Heap<Merge>()
  for i in 0..clusters.size {
    offer_merges(clusters, i, live, loops, edit merges)
    live.add(i)
  }

  // Each merge leaves one cluster fewer.
  for _ in 1..labels.size {
    Merge { first, second, .. } = best_merge(edit merges, live) else break
    _ = live.swap_remove(first)
    _ = live.swap_remove(second)

    merged = clusters.size
    clusters.push(clusters[first].merged(clusters[second]))
    offer_merges(clusters, merged, live, loops, edit merges)
    live.add(merged)
    for edit label in labels {
      if label == first or label == second { label = merged }
    }
  }

  labels
}

// Drops the offers for clusters that have been retired since.
fn best_merge(edit merges: Heap<Merge>, live: Set<Int>) -> Merge? {
  while merges.pop(is_better) is some(merge) {
    decreases merges.size

    if live.has(merge.first) and live.has(merge.second) { return merge }
  }

  none
}

fn offer_merges(
  clusters: [Cluster],
  second: Int,
  others: Set<Int>,
  loops: [Loop],
  edit merges: Heap<Merge>,
) {
  for first in others {
    apart = clusters[first].cost(loops) + clusters[second].cost(loops)
    saving = apart - clusters[first].merged(clusters[second]).cost(loops)
    if saving > 0.0 { merges.push(Merge { saving, first, second }, is_better) }
  }
}

// Ties go to the earlier clusters, so that the grouping doesn't depend on how the heap works.
fn is_better(a: Merge, b: Merge) -> Bool {
  if a.saving != b.saving { a.saving > b.saving } else { (a.first, a.second) < (b.first, b.second) }
}

fn Cluster.of(field: Field, loops: [Loop]) -> Cluster {
  Cluster { size: F64(field.size), accesses: loops.map(pass => access(pass, field)) }
}

fn access(pass: Loop, field: Field) -> Access {
  if pass.writes.has(field.name) { return :writes }
  if pass.reads.has(field.name) { :reads } else { :ignores }
}

fn Cluster.merged(self, other: Cluster) -> Cluster {
  accesses = List.filled_by(@accesses.size, i => {
    if @accesses[i].trips > other.accesses[i].trips { @accesses[i] } else { other.accesses[i] }
  })

  Cluster { size: @size + other.size, accesses }
}

// A loop that uses any of a cluster's fields pays for all of them.
fn Cluster.cost(self, loops: [Loop]) -> F64 {
  var total = 0.0
  for i, pass in loops {
    if @accesses[i] is :ignores { continue }
    total += F64(pass.runs) * (stream_cost + @size * F64(@accesses[i].trips))
  }

  total
}
