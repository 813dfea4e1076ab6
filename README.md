# recordlanes

Files and interfaces supply whole records, but vector code wants each field in its own run. You tell this
package what your fields are, which of them each of your loops reads and writes, and how often. It groups
the fields that are used together, converts your records to blocks of 32, and writes back only the blocks
that you changed. A record's place in a block is its *lane*.

    records   id x dx | id x dx | id x dx | …
    a group   x x … x  dx dx … dx | x x … x  dx dx … dx | …      32 of each in a block
    unused    id id … id | id id … id | …

## Getting started
Make a program with `stet new myapp tool empty`. In its folder, run
`stet add PATH/TO/THIS/FOLDER local/recordlanes`, and put this in src/main.stet. Then `stet run` prints
`x is 31`.

```stet
import local/recordlanes { Field, Lanes, Loop, Plan, lane_count }

// `simd` gives your loop the processor's widest vectors.
simd fn move(edit lanes: Lanes) {
  x = lanes.plan.column<F32>("x")
  dx = lanes.plan.column<F32>("dx")
  for block in 0..lanes.block_count() {
    var xs = lanes.get(x, block)
    dxs = lanes.get(dx, block)
    for lane in 0..lane_count { xs[lane] += dxs[lane] }
    lanes.set(x, block, xs)
  }
}

fn main() {
  fields = [
    Field { name: "id", offset: 0, size: 4 },
    Field { name: "x", offset: 4, size: 4 },
    Field { name: "dx", offset: 8, size: 4 },
  ]

  plan = Plan(12, fields, [Loop { reads: ["dx"], writes: ["x"], runs: 60 }])

  var records = List<u8>()
  for word in [7, F32(1).bits(), F32(0.5).bits()] { records.put_le32(word) }

  var lanes = Lanes(plan, records)
  for _ in 0..60 { move(edit lanes) }
  lanes.write_back(edit records)
  Console.print("x is {F32.from_bits(records.load_le32(4))}")  // x is 31
}
```

demo/main.stet is a longer example. To run it here, use `stet run demo/main.stet`.

## The calls
| Call | What it does |
|-|-|
| `Plan(record_size, fields, loops)` | Chooses the groups, which `plan.groups` lists. Fields can have any size and offset, but can't overlap. |
| `plan.column<T>(name)` | Returns a handle for a field, as a little-endian u8 to u64, i8 to i32, Int, F32 or F64, or your own `Scalar`. |
| `plan.raw_column(name)` | Returns a handle for a field of any size, as bytes. |
| `Lanes(plan, records)` | Converts an array of records. `lanes.load(records)` does that again in the same memory. |
| `get(column, block)`, `set(column, block, row)` | Read or replace a field's 32 values. `set` marks the block as changed. |
| `bytes(raw, block)`, `edit_bytes(raw, block)` | Lend a field's bytes. `edit_bytes` marks the block as changed. |
| `block_count()`, `records_in(block)` | Say how many blocks there are, and how many of a block's lanes are records. |
| `write_back(edit records)` | Writes the changed groups of the changed blocks, and returns how many blocks that was. |
| `changed_blocks()`, `offset_of(block)` | Say what `write_back` would write and where, so that you can save just those parts of a file. |
| `to_records()` | Returns all the records in a new array. |
| `append(records)` | Adds records after the last one. |
| `remove_in_order(numbers)` | Removes some records, closes up the rest in their order, and returns how many went. |
| `remove_by_filling(numbers)` | Does the same, but those past the new end fill the holes, the lowest into the lowest. |
| `undo(records, blocks)` | Takes the listed blocks that have changed back to the last load or write-back, and returns how many that was. It reads the old values from your array. |

Records and blocks are numbered from 0, as they stand before the call. A list of numbers can be in any
order, and a repeat counts once. After you add or remove records, cut or extend your array or file at its
end, with any bytes, to `lanes.offset_of(lanes.block_count())` bytes. Then write back as usual.

A call that's refused changes nothing. `undo` checks for the last three failures, in this order.

| Failure | When it happens |
|-|-|
| `PartialRecord` | The bytes to load or append end partway through a record. |
| `NoSuchRecord` | A number to remove isn't a record's. It gives the first such `number` in your list. |
| `SizeMismatch` | The array to write back to or undo from isn't the size of the records, even if there's nothing to do. |
| `NoSuchBlock` | A number to undo isn't a block's. It gives the first such `number`. |
| `ReceivedRecord` | A block to undo has received a record. It gives the first such `block`. |

## What to watch for
- **`load` drops any changes that weren't written back,** and doesn't tell you.
- **`write_back` checks only the array's size.** Given another array of that size, it writes there, and the
  real one never gets the changes. And if you edit a record in the array itself, writing back its group and
  block undoes that edit.
- **`undo` checks only the array's size too,** and trusts it to have the old values. Give it the array that
  you loaded or last wrote back to, cut or extended if records went or came.
- **A block that has received a record can't be undone** until the next load or write-back, since your array
  doesn't have that record in that place. A block that only lost records from its end can be.
- **So "cancel every edit" is refused, and cancels nothing, if a changed block has received a record.**
  That's the call `lanes.undo(records, lanes.changed_blocks())`. To be able to cancel edits anywhere, write
  back after you add or remove records, and before you edit.
- **Going back to a saved copy of the lanes doesn't take back what was written to the array since.**
- **Your own `Scalar` alters records that you didn't edit, unless storing what was loaded changes no byte.**
  That's because `set` stores all 32 lanes.
- The last block may have spare lanes. You can write anything there, but use `records_in` to leave them out
  of a sum or a minimum.
- Stet has only one NaN. A lane that holds a NaN keeps its bits if you `set` it to NaN, but a NaN that you
  move elsewhere loses its sign and payload. To keep those, use a column of u32 or u64.
- A column only works with plans that were given the same list of fields, though their loops may differ. The
  call panics if the lanes have another name in the column's place, going by a 64-bit hash. So does a block
  number that's out of range, except in `undo`.
- A `const` can't hold a plan or lanes, so make the plan in `main` and pass it on. A pattern that takes a
  group apart says `GroupContents { … }`, and not `Group { … }`.

## Costs
Make a plan once, since all its copies and lanes share it. An array of 2 MiB or more is loaded, copied out and
written back on all the cores, which `STET_CORES` limits. A load of more than 16 groups, a write-back of few
blocks and every other call stay on one core.

These times are from optimized builds, on four cores of a shared 2 GHz Xeon. A whole job loads 256 MiB of
records, runs each loop three times, writes back, changes and writes back 1% of the blocks 100 times, and
takes a copy. It takes this many ms.

| Record | One array | Pieces of 256 KiB | Arrays of 1,000 records |
|-|-:|-:|-:|
| 34-byte lidar points | 95 to 205 | 70 to 115 | 95 to 165 |
| 48-byte particles | 100 to 200 | 70 to 130 | 90 to 160 |
| 3-byte pixels | 185 to 290 | 110 to 205 | 225 to 460 |

Converting runs at this many GB of records a second. A plain copy on one core runs at about 34 in the cache,
and 6 in memory.

| Record | Load, 512 KiB | Write back, 512 KiB | Load, 256 MiB | Write back, 256 MiB |
|-|-:|-:|-:|-:|
| 3 x u8 | 17 to 26 | 12 to 17 | 21 | 19 |
| 16 x u8 | 10 to 15 | 18 to 24 | 20 | 19 |
| 8 x F32 | 20 to 25 | 14 to 20 | 18 | 16 |
| 48 mixed bytes in three groups | 11 to 16 | 7 to 10 | 13 | 12 |

- `x += dx` over 32-byte records is 7 to 15 times as fast on lanes as on the records, and takes 1 to 2 times
  as long as on bare lists of floats.
- `write_back`, `changed_blocks` and `undo` take time for the groups and blocks that changed, and hardly any
  for the rest. In 89 million pixels, a million edits that are each written back, and a million that are each
  listed and undone, take under a second in all. Appending and writing back 8 million 16-byte records one
  at a time takes 3 s.
- In 256 MiB of 34-byte points, undoing the positions takes 1 ms for a hundredth of the blocks, 10 ms for a
  tenth, and 33 to 40 ms for all of them. Loading them all again takes 16 to 21 ms.
- A last block that isn't full takes up to about three times as long to write back or undo as a full one.
  Undoing it also takes time for any groups that were written back there since its spare lanes were zeroed.
- On average, `append` and `remove_by_filling` take time only for the records that come or go. Among a
  million 48-byte particles, 100 deaths and births take 0.02 ms. `remove_in_order` moves everything after the
  first hole, which there takes 4 to 7 ms. An `append` that runs out of room moves all the records.
- Lanes take as much memory as their records, rounded up to a whole block, so one record of 25 MB takes
  800 MB. They also take a few bits for each group of each block, a few KB, and 30 to 70 bytes for each field
  or gap. So 10,000 lanes of 32 records with 100 fields of 4 bytes, which is 128 MB, peak at 222 MB. Lanes
  that have grown keep up to one and a half times the memory of the most blocks that they've held, and may
  briefly hold the old memory too as they grow.

### Planning
The time to plan grows with the square of the number of columns whose loops differ, times the loops that use
each. These tables have a loop for each column.

| Each loop | Columns | Time | Peak memory, with the loops' own names |
|-|-:|-:|-:|
| uses its own column | 4,000 | 0.3 s | 80 MB |
| | 20,000 | 7 s | 2.2 GB |
| writes its own and reads all the others | 4,000 | 0.9 s | 780 MB |
| writes its own and reads the 100 before it | 4,000 | 1.5 s | 110 MB |
| writes its own and reads the 1,000 before it | 4,000 | 8 s | 250 MB |
| writes its own and reads all those before it | 4,000 | 18 s | 490 MB |
| reads a random half | 4,000 | 9 s | 450 MB |
| | 10,000 | **2.5 minutes** | 2.6 GB |
| reads all but its own | 4,000 | 40 s | 1.1 GB |
| | 6,000 | **2.5 minutes** | 2.8 GB |

**So planning takes minutes where thousands of loops use each of thousands of columns, and few
columns have exactly the same loops.** With a loop for each column, that starts at about 5,000 columns.
It starts sooner with more loops: 4,000 columns with 40,000 loops that each read a random half take
nearly 2 minutes.

## What's proved, and what's tested
The proofs cover where fields go, which blocks count as changed, and what's refused. **They don't cover
copying bytes between your array and the lanes.** These rules are proved, for calls that don't panic:
- **Plans.** Fields that exactly the same loops use share a group, and no group has both a used field and an
  unused one. Fields that overlap or leave the record are refused. Every byte of a record has a place in the
  lanes, and no two places overlap. Each run starts a multiple of 32 bytes into the lanes' memory.
- **Editing.** `get` returns what was `set`, and `bytes` lends what was written through `edit_bytes`. Other
  fields and blocks keep their bytes, and so does a lane that's `set` to the value that it had, even a NaN.
  That's for the ten types above, and not for a `Scalar` of your own. An edit marks just its own group and
  block, and `changed_blocks` lists just the changed blocks, once each and in order.
- **Loading and writing back.** `load` counts exactly the records that it's given, and `to_records` returns as
  many as the lanes hold. `write_back` never alters the records of an unchanged block, and returns how many
  blocks had changed. After it or a `load`, no block is changed.
- **Adding and removing.** `append` and the removals count their records exactly. A removal puts each
  remaining record where the table of calls says, with all its bytes, so none comes from a spare lane or a
  removed record. If any went, the spare lanes are zero. A block that receives a record is changed in all its
  groups, and can't be undone. Other blocks that remain stay changed or unchanged as they were.
- **Undoing.** `undo` returns how many different changed blocks it was given. Those stop counting as changed,
  and no others do. If it undoes the last block, the spare lanes are zero.
- **Refusals.** Loading, writing back, adding, removing and undoing are refused in just the cases in the table
  of failures, and then change nothing. Nor does adding, removing or undoing nothing.

These rules are only tested, mostly by comparing generated layouts and calls with a plain array:
- `load` and `append` put each record's values in its lane, and zeros in the spare lanes. `append` keeps the
  records that were there.
- Converting in and back preserves every byte, and the bytes of spare lanes stay out of real records.
- `write_back` writes every change, with the right bytes, and leaves a block's unchanged groups alone.
- `undo` gives a record its old bytes, takes no others from the array, and leaves other blocks' values alone.
- After any edits, undos, appends and removals, a cut or extended array that's written back has the lanes'
  records. Sharing the work among the cores changes no result.
- A good description is accepted, the other kinds of bad one are refused, and the right groups are merged.
- A column's name finds its field, and editing a field leaves the padding alone. `plan.groups`, `records_in`
  and `offset_of` give the right answers, and `ReceivedRecord` gives the first such block.
- Planning, resizing, writing back and undoing stay within limits on time, and lanes within limits on memory.

Any index or sum that the compiler can't prove safe is checked at run time.

## Where things are
recordlanes.stet lists what you can import. plan.stet makes plans, and blocks.stet has `Lanes`, whose memory
is in store.stet. convert/ moves bytes between records and blocks, changes.stet writes back, and proofs/ has
the lemmas. NOTES.md has the rules that must always hold, and some finer ones.

| Tests | What they're for |
|-|-|
| A .tests file beside a module | It tests that module from inside. |
| test/calls/ | These use only the public calls, in examples and against a plain array. |
| test/layouts.stet and test/large.stet | These scripts try every way to cut up a small record, and arrays that several cores share. |
| test/costs/ | These limit time and memory. `sh test/costs.sh` runs them in an optimized build. |
| test/samples.stet | It has the helpers that the tests share. |

`stet prove` checks the proofs, and `stet test --scripts` runs all the tests. The programs in bench/ measure
the times above, as in `stet build bench/job.stet -o tmp/job && tmp/job 256 3`.
