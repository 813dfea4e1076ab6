// Chooses which fields are stored together.
//
// Fields that exactly the same loops use start out as one cluster. Then, for as long as merging two
// clusters would lower the loops' estimated cost, the two that would lower it most are merged.

import ./description { Field, Loop, have_same_loops, is_used }

// What a loop pays for each group that it follows, in bytes for each record. It's an estimate,
// which comes to one cache line for each block.
const stream_cost = 2.0

// What a loop does with a cluster, and how many times that moves the cluster's bytes. A block that
// changes is written back whole, so a write costs more than a read.
table Access | trips: Int {
  ignores    | 0
  reads      | 1
  writes     | 2
}

// `size` is in bytes for each record, and `accesses` has an item for each loop. Costs are floats
// because they're only compared, and their products could overflow an integer.
type Cluster {
  size: F64,
  accesses: List<Access>,
  // How many times each of its bytes is moved, in all the runs of the loops.
  trips: F64,
}

type Merge { saving: F64, first: Int, second: Int } where first < second

// The clusters that haven't been retired. Every list has them in the order of `offers`, so that a
// vector loop can compare a new cluster with all of them.
type Pool {
  // For each one's number, the merges with later ones that would save something. Retiring a cluster
  // drops all of its own at once.
  offers: Offers = Offers(),
  sizes: List<F64> = [],
  trips: List<F64> = [],
  // For each loop, how many times one run of it moves each one's bytes.
  trips_in_loop: List<List<u8>>,
}

type Offers = Map<Int, Heap<Merge>>

// Returns a label for each field. Fields with the same label go in one group, and those that no
// loop uses have none.
pub fn label_fields(fields: [Field], loops: [Loop]) -> List<Int?> {
  claim result.size == fields.size
  claim every i in 0..fields.size { (result[i] is not none) == is_used(fields[i], loops) }
  claim every i in 0..fields.size {
    every j in 0..fields.size {
      if have_same_loops(fields[i], fields[j], loops) { result[i] == result[j] }
    }
  }

  accesses = accesses_by_name(fields, loops)
  users = fields.map(field => accesses[field.name].map(access => access is not :ignores))
  prove every i, field in fields {
    users[i].size == loops.size and every j, pass in loops {
      users[i][j] == (pass.reads.has(field.name) or pass.writes.has(field.name))
    }
  }

  var clusters = Map<List<Bool>, Cluster>()
  for i, field in fields {
    invariant every key, _ in clusters { key.has(true) }
    invariant every done in 0..i {
      if users[done].has(true) { clusters.has(users[done]) }
    }

    if not users[i].has(true) { continue }
    alone = Cluster(F64(field.size), accesses[field.name], loops)
    clusters[users[i]] = if clusters.get(users[i]) is some(others) {
      others.merged(alone, loops)
    } else {
      alone
    }
  }

  merged_into = merge_clusters(clusters.values(), loops)
  users.map(key => clusters.position(key).map(cluster => merged_into[cluster]))
}

// Returns what each loop does with each field. Searching a loop's names for every field would take
// minutes in a wide table, so this goes through them once.
fn accesses_by_name(fields: [Field], loops: [Loop]) -> Map<Text, List<Access>> {
  claim every field in fields { result.has(field.name) }
  claim every name, each in result { are_accesses(each, name, loops, loops.size) }

  var accesses = Map<Text, List<Access>>()
  for field in fields {
    accesses[field.name] = List.filled(loops.size, Access.ignores)
  }

  for i, pass in loops {
    note_access(pass.reads, i, :reads, edit accesses)
    note_access(pass.writes, i, :writes, edit accesses)
  }

  accesses
}

fn note_access(names: [Text], pass: Size, access: Access, edit accesses: Map<Text, List<Access>>) {
  claim has_noted(accesses, old accesses, names, pass, access)

  for done, name in names {
    invariant has_noted(accesses, old accesses, names[..done], pass, access)

    accesses[name][pass] = access
  }
}

spec fn has_noted(
  now: Map<Text, List<Access>>,
  before: Map<Text, List<Access>>,
  names: [Text],
  pass: Int,
  access: Access,
) -> Bool {
  (every name, _ in before { now.has(name) }) and every name, each in now {
    before.get(name) is some(was) and was.size == each.size and every i, item in each {
      item == if i == pass and names.has(name) { access } else { was[i] }
    }
  }
}

// Says that a field's accesses show which of the first `count` loops use it, and no others.
spec fn are_accesses(accesses: [Access], name: Text, loops: [Loop], count: Int) -> Bool {
  accesses.size == loops.size and every i, pass in loops {
    (accesses[i] is not :ignores) == (i < count and (pass.reads.has(name) or pass.writes.has(name)))
  }
}

// Returns a number for each cluster, which is the same for those that should be merged.
fn merge_clusters(take clusters: List<Cluster>, loops: [Loop]) -> List<Int> {
  // A merge adds a new cluster and retires two, so a saving never has to be worked out again.
  var labels = List.filled_by(clusters.size, i => i)
  var pool = Pool { trips_in_loop: List.filled(loops.size, []) }
  for i, cluster in clusters { pool.add(i, cluster, loops) }

  // Each merge leaves one cluster fewer.
  for _ in 1..labels.size {
    Merge { first, second, .. } = best_merge(edit pool.offers) else break
    pool.retire(first)
    pool.retire(second)

    merged = clusters.size
    clusters.push(clusters[first].merged(clusters[second], loops))
    pool.add(merged, clusters[merged], loops)
    for edit label in labels {
      if label == first or label == second { label = merged }
    }
  }

  labels
}

// Drops the offers for clusters that have been retired since, as they come up.
fn best_merge(edit offers: Offers) -> Merge? {
  var best: Merge? = none
  live = Set.of(offers.keys())
  for _, edit merges in offers {
    while merges.peek() is some(merge) and not live.has(merge.second) {
      decreases merges.size

      merges.pop(is_better)
    }

    merge = merges.peek() else continue
    if best is some(other) and is_better(other, merge) { continue }
    best = merge
  }

  best
}

fn Pool.add(edit self, second: Int, cluster: Cluster, loops: [Loop]) {
  for at, saving in @savings_with(cluster, loops) {
    if saving <= 0.0 { continue }
    merge = Merge { saving, first: @offers.key_at(at), second }
    @offers.value_at(at).push(merge, is_better)
  }

  @offers[second] = Heap()
  @sizes.push(cluster.size)
  @trips.push(cluster.trips)
  for i, access in cluster.accesses { @trips_in_loop[i].push(u8(access.trips)) }
}

fn Pool.retire(edit self, number: Int) {
  at = @offers.position(number) else panic("a cluster is only retired once")
  _ = @offers.swap_remove(number)
  _ = @sizes.swap_remove(at)
  _ = @trips.swap_remove(at)
  for edit trips in @trips_in_loop { _ = trips.swap_remove(at) }
}

// Returns how much merging a cluster with each of these would lower the loops' cost.
fn Pool.savings_with(self, cluster: Cluster, loops: [Loop]) -> List<F64> {
  // A loop that uses any of a cluster's fields pays for all of them, so each would go on the
  // other's trips.
  var savings =
    List.filled_by(@sizes.size, at => -(@sizes[at] * cluster.trips + cluster.size * @trips[at]))

  // But a loop that uses both would follow one group fewer, and make the trips that they share
  // once.
  sizes = @sizes.map(size => size + cluster.size)
  for i, access in cluster.accesses {
    if access is :ignores { continue }
    add_savings(F64(loops[i].runs), u8(access.trips), @trips_in_loop[i], sizes, edit savings[..])
  }

  savings
}

// `sizes` are those that the merged clusters would have.
simd fn add_savings(runs: F64, own_trips: u8, trips: [u8], sizes: [F64], edit savings: [F64]) {
  require trips.size == savings.size, sizes.size == savings.size

  for at in 0..savings.size {
    shared = F64(min(trips[at], own_trips))
    savings[at] += if shared > 0.0 { runs * (stream_cost + sizes[at] * shared) } else { 0.0 }
  }
}

// Ties go to the earlier clusters, so that the grouping doesn't depend on how the heap works.
fn is_better(a: Merge, b: Merge) -> Bool {
  if a.saving != b.saving { a.saving > b.saving } else { (a.first, a.second) < (b.first, b.second) }
}

fn Cluster.new(size: F64, take accesses: List<Access>, loops: [Loop]) -> Cluster {
  var trips = 0.0
  for i, pass in loops {
    if accesses[i] is :ignores { continue }
    trips += F64(pass.runs) * F64(accesses[i].trips)
  }

  Cluster { size, accesses, trips }
}

fn Cluster.merged(self, other: Cluster, loops: [Loop]) -> Cluster {
  accesses = List.filled_by(@accesses.size, i => {
    if @accesses[i].trips > other.accesses[i].trips { @accesses[i] } else { other.accesses[i] }
  })

  Cluster(@size + other.size, accesses, loops)
}
