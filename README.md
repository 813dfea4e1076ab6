# recordlanes

Files and interfaces supply whole records, but vector code wants each field in its own run. Tell this
package what your fields are, which of them each of your loops reads and writes, and how often. It
groups the fields that travel together, converts your records to blocks of 32 with SIMD shuffles,
and writes back only the blocks that you changed.

    records   id x dx | id x dx | id x dx | …
    a group   x x … x  dx dx … dx | x x … x  dx dx … dx | …      32 of each in a block
    unused    id id … id | id id … id | …

## Using it
Add it to your program with `stet add PATH/TO/THIS/FOLDER local/recordlanes`.

```stet
import local/recordlanes { Field, Lanes, Loop, Plan, lane_count }

// `simd` gives your loop the processor's widest vectors.
simd fn move(edit lanes: Lanes) {
  x = lanes.plan.column<F32>("x")
  dx = lanes.plan.column<F32>("dx")
  for block in 0..lanes.block_count() {
    var xs = lanes.get(x, block)
    dxs = lanes.get(dx, block)
    for lane in 0..lane_count { xs[lane] += dxs[lane] }
    lanes.set(x, block, xs)
  }
}

fn main() {
  fields = [
    Field { name: "id", offset: 0, size: 4 },
    Field { name: "x", offset: 4, size: 4 },
    Field { name: "dx", offset: 8, size: 4 },
  ]

  plan = Plan(12, fields, [Loop { reads: ["dx"], writes: ["x"], runs: 60 }])

  var records = List<u8>()
  for word in [7, F32(1).bits(), F32(0.5).bits()] { records.put_le32(word) }

  var lanes = Lanes(plan, records)
  for _ in 0..60 { move(edit lanes) }
  lanes.write_back(edit records)
  Console.print("x is {F32.from_bits(records.load_le32(4))}")  // x is 31
}
```

demo/main.stet has several loops, one of which changes only a few blocks. To try it, run
`stet build demo/main.stet -o tmp/demo && tmp/demo`.

| Call | What it does |
|-|-|
| `Plan(record_size, fields, loops)` | Chooses the groups, which `plan.groups` lists. Fields can have any size and offset, and leave gaps, but can't overlap. |
| `plan.column<T>(name)` | Returns a handle for a field, as a little-endian u8 to u64, i8 to i32, Int, F32 or F64. |
| `plan.raw_column(name)` | Returns a handle for a field of any size, as bytes. |
| `Lanes(plan, records)` | Converts an array of records. `lanes.load(records)` does that again in the same memory. |
| `get(column, block)`, `set(column, block, row)` | Read or replace a field's 32 values. `set` marks the block as changed. |
| `bytes(raw, block)`, `edit_bytes(raw, block)` | Lend a field's run of bytes. `edit_bytes` marks the block as changed. |
| `block_count()`, `records_in(block)` | Say how many blocks there are, and how many of a block's lanes are records. |
| `write_back(edit records)` | Writes the changed groups of the changed blocks, and returns how many blocks that was. |
| `changed_blocks()`, `offset_of(block)` | Say what `write_back` would write and where, so that you can save just those parts of a file. |
| `to_records()` | Returns all the records in a new array. |
| `append(records)` | Adds whole records after the last one. Like `load`, it fails with `PartialRecord`. |
| `remove_in_order(numbers)` | Removes some records, closes up the rest in their order, and returns how many went. |
| `remove_by_filling(numbers)` | Does the same, but moves as few as it can. Those past the new end fill the holes, the lowest into the lowest. |
| `undo(records, blocks)` | Takes back the edits in some blocks, from your array, and returns how many blocks were undone. |

- **`load` drops any changes that weren't written back,** and doesn't tell you.
- **`write_back` checks only the array's size.** Given another array of that size, it writes there and
  clears its marks, so the real one never gets the changes. And if you edit a record in the array
  itself, writing back its group and block undoes that edit.
- The last block may have spare lanes. You can write anything there, but leave them out of a sum or a
  minimum, with `records_in`.
- Stet has only one NaN. A lane that holds a NaN keeps its bits if you `set` it to NaN, but a NaN that
  you move elsewhere doesn't take its sign or payload along. For that, use a column of u32 or u64.
- Use a column only with plans that were given the same list of fields. Their loops may differ.
  If the lanes' list has another name in the column's place, the call panics.

## Adding and removing records
```stet
lanes.remove_by_filling(dead)
lanes.append(born)

// Cut or extend your array at its end, with any bytes, and then write back as usual.
size = lanes.offset_of(lanes.block_count())
records.truncate(size)
records.grow_to(size, 0)
lanes.write_back(edit records)
```

- Records are numbered from 0, as they stand before the call. The numbers can be in any order, and a
  repeat counts once. If one isn't a record's, the call fails with `NoSuchRecord`, which has the first
  such `number` in your list.
- A refused call changes nothing, and nor does adding or removing nothing. After any other, the spare
  lanes are zero. Your columns still work.
- A record that's added or moved keeps every byte, and takes along changes that weren't written back.
- A block that receives a record is changed in all its groups. No other becomes changed, not even one
  that lost records from its end, so cut or extend a file as you do your array. A block that's gone is
  no longer listed.

## Undoing edits
```stet
lanes.undo(records, [3, 0])                  // Cancel a preview in two blocks.
lanes.undo(records, lanes.changed_blocks())  // Cancel every edit.
```

- Each listed block that's changed goes back to the last load or write-back, and is no longer changed.
  One that isn't changed is left alone. The numbers can be in any order, and a repeat counts once.
- An undone record has every byte that it had, even the bits of a NaN. If the last block is undone, its
  spare lanes are zero. Other blocks keep their values and pending changes, and your columns still work.
- It takes only the bytes that writing those blocks back would overwrite, and never alters the array.
- **`undo` checks only the array's size,** and trusts it to have the old values. Give it the array that
  you loaded or last wrote back to, cut or extended if records went or came.
- **A block that has received a record can't be undone** until the next load or write-back, since your
  array doesn't have that record in that place. A block that only lost records from its end can be.
  To be able to cancel a preview anywhere, write back after you add or remove records, and then preview.

A refused call changes nothing. These are checked in order:

| Failure | When |
|-|-|
| `SizeMismatch` | The array isn't the size that `write_back` needs, even if the list is empty. |
| `NoSuchBlock` | A number isn't a block's. It has the first such `number` in your list. |
| `ReceivedRecord` | A listed block has received a record. It has the first such `block` in your list. |

## How fields are grouped
Fields that exactly the same loops use start as one group. Unused fields and padding get a group of
their own. Two used groups are then merged, best pair first, while that lowers an estimate of the
loops' cost. Each time a loop runs, it pays for each group that it uses: 2 bytes a record for
following it, the group's size for reading it, and that size again if it writes there.

The groups share one stretch of memory. Each starts a multiple of 64 bytes into it, and every block and
run a multiple of 32. The address of that memory is up to Stet's runtime. On x86-64 Linux we've seen it
start on a cache line, but nothing promises it.

## Speed
Make a plan once, since it holds the converters, which all its copies and lanes share. Use `load` to
reuse the memory of lanes that you have. Neighboring fields of 1, 2, 4 and 8 bytes are transposed
together, whatever groups they're in (convert/tiles.stet). Records of up to 4 bytes go through tables of
byte shuffles (convert/tables.stet). In a larger record, a field of another size is copied
(convert/copies.stet).

An array of 2 MiB or more is loaded, copied out and written back on all the cores, with the same
results (loading.stet, changes.stet). `STET_CORES` limits them. A load of more than 16 groups stays on
one core, and so does a write-back of few blocks. Your own loops run where you call them.

bench/job.stet does a caller's whole job on 256 MiB of records. It loads them, runs each loop three
times, writes back, changes and writes back 1% of the blocks 100 times, and takes a fresh copy. These
are its times in ms, on four cores of a shared 2 GHz Xeon. They vary that much with the machine's load.

| Record | One array | Pieces of 256 KiB | Arrays of 1,000 records |
|-|-:|-:|-:|
| 34-byte lidar points | 95 to 205 | 70 to 115 | 95 to 165 |
| 48-byte particles | 100 to 200 | 70 to 130 | 90 to 160 |
| 3-byte pixels | 185 to 290 | 110 to 205 | 225 to 460 |

These are GB of records a second. Copying the same array unchanged on one core ran at about 34 in the
cache, and 6 in memory.

| Record | Load, 512 KiB | Write back, 512 KiB | Load, 256 MiB | Write back, 256 MiB |
|-|-:|-:|-:|-:|
| 3 x u8 | 17 to 26 | 12 to 17 | 21 | 19 |
| 16 x u8 | 10 to 15 | 18 to 24 | 20 | 19 |
| 8 x F32 | 20 to 25 | 14 to 20 | 18 | 16 |
| 48 mixed bytes in three groups | 11 to 16 | 7 to 10 | 13 | 12 |

Writing back a hundredth of the blocks takes about 1% to 3% of the time that all of them do. `x += dx` over
32-byte records runs 7 to 15 times as fast on lanes as on the records, and takes 1 to 2 times as long
as on bare lists of floats. To measure the times yourself:

    stet build bench/job.stet -o tmp/job && tmp/job 256 3
    stet build bench/main.stet -o tmp/bench && tmp/bench 512
    stet build bench/loops.stet -o tmp/loops && tmp/loops
    stet build bench/frames.stet -o tmp/frames && tmp/frames
    stet build bench/undo.stet -o tmp/undo && tmp/undo 256

On average, `append` and `remove_by_filling` take time for the records that come or go, and not for
those that are held. With a million 48-byte particles, 100 deaths and births add 0.02 ms to a frame of
2.5 ms. `remove_in_order` moves everything after the first hole, which there takes 6 to 7 ms. All three
run on one core. An `append` that runs out of room, as the first after a load may, makes room for half
as many records again and moves those that are held.

`write_back` and `changed_blocks` take time for the groups and blocks that changed. For the rest, they
look at one word for every 262,144 groups of blocks, which is at least 8 MB of records. In 89 million
pixels, a million edits that are each written back, and a million that are each listed and undone, take
under a second in all. Appending and writing back 8 million 16-byte records one at a time takes 3 s.

A last block that isn't full takes up to about three times as long to write back or undo as a full one
with the same groups changed, however large the other groups are. Undoing it also zeroes the spare lanes
of any groups that have been written back there since those were last zeroed.

`undo` takes time for the changed groups of the blocks that you list, with a glance at any others that
changed in the same 64 blocks. It runs on one core. In 256 MiB of 34-byte points, undoing the positions
in a scattered hundredth of the blocks takes 1 ms, in a tenth 9 to 11 ms, and in all of them 33 to 40
ms. Loading them all again takes 16 to 21 ms, on four cores.

Lanes take as much memory as their records, rounded up to a whole block, with a bit for each group of
each block. Beyond that they take a few KB, and 30 to 70 bytes for each field or gap, whatever the names
and loops are. 10,000 lanes of 32 records with 100 fields of 4 bytes, which is 128 MB, peak at 222 MB.
Loading or appending a last block that isn't full briefly takes another block. So one record of 25 MB
takes 1.6 GB. Lanes that have grown keep up to one and a half times the memory of the most blocks that
they've held, and may briefly hold the old memory too as they grow. Filling holes takes up to a few more
bits for each block, to remember which have received a record.

### Planning
Planning goes once through the loops' names. It then compares every pair of columns that don't have
exactly the same loops, once for each loop that uses one of the two. So its time grows with the square
of such columns, times the loops that use each. These tables have a loop for each column:

| Each loop | Columns | Time | Peak memory, with the loops' own names |
|-|-:|-:|-:|
| uses its own column | 4,000 | 0.3 s | 80 MB |
| | 20,000 | 7 s | 2.2 GB |
| writes its own and reads all the others | 4,000 | 0.9 s | 780 MB |
| writes its own and reads the 100 before it | 4,000 | 1.5 s | 110 MB |
| writes its own and reads the 1,000 before it | 4,000 | 8 s | 250 MB |
| writes its own and reads all those before it | 4,000 | 18 s | 490 MB |
| reads a random half | 4,000 | 9 s | 450 MB |
| | 10,000 | **2.5 minutes** | 2.6 GB |
| reads all but its own | 4,000 | 40 s | 1.1 GB |
| | 6,000 | **2.5 minutes** | 2.8 GB |

**So planning still takes minutes where thousands of loops use each of thousands of columns, and few
columns have exactly the same loops.** With a loop for each column, that starts at about 5,000 columns.
It starts sooner with more loops: 4,000 columns with 40,000 loops that each read a random half take
nearly 2 minutes.

## What's proved, and what's tested
The proofs cover where fields go, which blocks count as changed, and what's refused. **They don't cover
copying bytes between your array and the lanes.** So these rules are only tested:
- `load` and `append` put each record's values in that record's lane, and zeros in the spare lanes.
  `append` keeps the records that were there, even as the memory grows.
- Converting in and back preserves every byte, and the bytes of spare lanes stay out of real records.
- `write_back` writes every change, with the right bytes, and leaves a block's unchanged groups alone.
- `undo` gives a record its old bytes, takes no others from the array, and leaves the values of other
  blocks as they were.
- After any edits, undos, appends and removals, a cut or extended array that's written back has the
  lanes' records.

test/layouts.stet tries loading and writing back on every way to cut a record of up to 11 bytes into
one group and gaps, and on many for up to 32 bytes. On generated layouts, edits, undos, appends and
removals, the shuffles are compared with plain versions that move a byte at a time, and the whole
package with a plain array.

The following are proved, for calls that don't panic.

**Plans**
- Fields that exactly the same loops use share a group. No group has both a used field and an unused one.
- Every byte of a record has a place in the lanes, even padding, and each field's place is for that
  field's bytes. Fields that overlap or leave the record are refused.
- The lanes keep each field where the plan put it, even after adding and removing. Nothing overlaps
  there. A group starts a multiple of 64 bytes into the memory, and a field's run a multiple of 32.

**Editing**
- `get` returns what was `set`, and `bytes` lends what was written through `edit_bytes`. Other fields keep
  their bytes, and so does that field in other blocks. So does a lane that's `set` to the value that it
  had, even a NaN. That's for the ten types above (proved.stet), and not for a `Scalar` of your own.
- `set` and `edit_bytes` mark their field's group as changed in their own block, and nowhere else.
  `changed_blocks` lists just the changed blocks, once each and in order.

**Loading and writing back**
- `load` counts exactly the records that it's given, `set` doesn't change that count, and `to_records`
  returns that many.
- `write_back` never alters the records of an unchanged block, on any number of cores. It returns how
  many blocks `changed_blocks` listed. After it or a `load`, no block is changed.
- `load` refuses just the arrays that end in a partial record, and `write_back` just those of the
  wrong size. A refusal changes nothing.

**Adding and removing**
- `append` refuses just the bytes that end in a partial record. A removal refuses just the lists with a
  number that isn't a record's, and gives the first. A refusal, or an empty list, changes nothing.
- `append` counts exactly the records that it's given. A removal returns how many different numbers it
  was given, and lowers the count by that.
- A removal puts each remaining record in the lane that the table of calls says, with all its bytes, even
  padding. So no record comes from a spare lane or a removed one. If any went, the spare lanes are zero.
- A block that receives a record is changed in all its groups, and can't be undone until a load or a
  write-back. Other blocks stay changed or unchanged as they were, and one that's gone isn't listed.

**Undoing**
- `undo` refuses just the three cases in its table, in that order, and gives the first number that isn't
  a block's. A refusal changes nothing, and nor does a list with no changed block.
- It returns how many different changed blocks it was given. Those stop counting as changed, and no
  others do. The number of records stays the same. If it undoes the last block, the spare lanes are zero.

Some inner steps of writing back and undoing are proved to pass each changed group to the code that copies
it, and that code is proved to end. No proof says that `write_back` or `undo` takes those steps.

These are only tested too:
- A good description is accepted, and the other kinds of bad one are refused.
- Which groups are merged, the names that `plan.groups` lists, and finding a column by its name.
- Editing a field leaves the padding as it was.
- What `records_in` and `offset_of` return.
- The block in a `ReceivedRecord` is the first such in your list.
- Sharing an array among the cores doesn't change any result (test/large.stet).
- The time and memory of adding and removing one record at a time (test/churn.stet), and the time of
  undoing one block at a time (test/previews.stet).
- In optimized builds, the time for a few changes among many blocks and groups (test/few_changes.sh) and
  for a last block that isn't full (test/last_block.sh), and the memory of many small lanes
  (test/small_lanes.sh).
- The time of planning (test/wide.stet, test/many_columns.sh).

Checked at run time: indexes and sums that the compiler can't prove safe. A block number that's out of
range panics, except in `undo`. So does a column that was made for another field, going by a 64-bit hash
of its name.
