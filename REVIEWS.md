# Reviews

## 2027-01-07, at 6c14f53
No wrong answer, lost data or panic was found. Two things take minutes where seconds would do.

### What was tried
All of it ran in optimized builds of a separate program that imports the package.
- README.md's example, which prints what it says.
- About 32,000 random runs against a plain array, on layouts of up to 44 fields with gaps and odd sizes.
  Each mixed 40 edits, undos, appends, removals, loads, write-backs and refused calls, with noise in the
  spare lanes and in the bytes that `undo` mustn't take. 240 of them had 5 to 7 MB, on three or four cores.
- The bits of NaNs, empty and non-ASCII names, another plan's column, and undoing a block that lost
  records from its end.
- Times for wide tables, changing the number of records or the loops.

Not tried: a `Scalar` of the caller's own, records of many MB, and other processors.

### Bugs
1. **In a wide table, a last block that isn't full is hundreds of times slower to write back or undo.**
   - Input: 4,000 fields of 8 bytes, side by side, each with a loop that reads just that field. Start with
     no records. 1,000 times, `append` one record, extend the array and `write_back`.
   - Right: about a second. README.md names a table of this shape, and the same job takes 0.6 s if each
     loop writes its field instead.
   - Seen: 229 s, with the right bytes. With 1,000 fields it's 12 s, against 0.06 s.
   - `undo` is slow there too, whether the loops read or write. With those 1,000 records and every field
     edited, undoing the last block takes 130 ms, and undoing the first under 1 ms. Loading all of them
     again, which `undo` was asked for to avoid, takes 20 to 25 ms.
2. **Planning takes minutes when each column's loop reads many columns.**
   - Input: 4,000 fields of 4 bytes, side by side, named `column0` to `column3999`. Each has a loop that
     writes it and reads all the others, as when each column is estimated from the rest.
   - Right: seconds. README.md says that "a table of 4,000 columns with a loop for each takes a few
     seconds, and up to a few hundred MB". Every loop uses every field, so there's just one group.
   - Seen: `Plan` takes 288 s, and gives that group. The program peaks at 630 MB, with its lists of names.
     2,000 columns take 27 s, and 1,000 take 1.7 s. If each of 4,000 loops reads only the 100 columns
     before its own, it takes 13 s.

### For the owner to decide
README.md gives each of these, and the program does as it says.
- **`undo` trusts any array of the right size.** Load the u32s 1, 2, edit them, and undo from 5, 6. It
  returns 1, and the lanes hold 5, 6 with no changed block. Writing back to the real array returns 0 and
  leaves 1, 2, so the two disagree without warning. It's the same gap that `write_back` has.
- **"Cancel every edit" cancels nothing after an append,** or a removal that moves a record. Load 99
  records, edit block 1, append one, extend the array, and call `undo(records, changed_blocks())`. It's
  refused for block 3, and block 1 keeps its edit. Writing back to lift the refusal makes that edit
  permanent. Listing just block 1 works, but only a refusal tells a caller which blocks to leave out. This
  is question 1 in NOTES.md.
- **Putting back a saved row of floats loses a NaN's bits.** Load the F32 bits 0xffff8040, `get` the row,
  `set` it to 1.0, and `set` the saved row. The record is then 0x7fc00000. That matters where a float holds
  a packed color. `undo` keeps the bits.

## 2027-01-07, at 075a9e2
A second look, at what the review above left out. No wrong answer, lost data or panic was found. Two more
things take minutes where seconds would do, and lanes take more memory than README.md says. The code
hasn't changed since that review, so its two bugs are still open.

### What was tried
It ran in optimized builds of a separate program that imports the package, unless a line says otherwise.
- 2,900 random runs against a plain array, with records of up to 5.6 MB, 1 to 70 fields and arrays on
  both sides of 2 MiB. They mixed edits, undos, appends, removals, loads, write-backs and copies of the
  lanes. They ran on one to four cores, inside a caller's own parallel loop, and in a development build.
- Loading and writing back all 6.5 million ways to cut a record of 12 to 17 bytes into gaps and one group
  of fields of 1, 2, 4 and 8 bytes.
- 30,000 small plans, with ties and `runs` from 0 to 10^12, against README.md's costs in exact integers.
- Four `Scalar`s of the caller's own, in a release too: a big-endian u32, 3 bytes of color, two F32s and
  a flag.
- Eight tasks converting at once, a task past its deadline, lanes appended to themselves, a plan with no
  fields, and the least and greatest Int as a block or a record.
- The address of the first run, in 52 fresh, copied and grown lanes. Each was on a cache line.
- The project's tests as JavaScript and as Wasm, which pass. Two that need faults don't run as Wasm.

Not tried: ARM, and an optimized build on x86-64 without AVX2.

### Bugs
1. **Writing back one block takes time for all the records held, and so does `changed_blocks`.**
   - Input: records of four 4-byte fields, with a loop that writes the first and another the second.
     Start with none. 16 million times, `append` one record, extend the array and `write_back`.
   - Right: a few seconds. Each call has one block to write, and SPEC.md says that writing back "touches
     only those" that changed. README.md advises writing back after adding records. The same calls take
     2.6 s if the lanes are emptied after every 10,000 records.
   - Seen: 70 s, with the right bytes. 4 million take 4.5 s, and 1 million 0.4 s.
   - Edits are slow in the same way. Load 89 million records of three 1-byte fields, with the same two
     loops. A million times, `set` the first field in one block and `write_back`. That takes 51 s, against
     0.03 s with 10,000 records. Canceling each edit as README.md shows, with
     `undo(records, changed_blocks())`, takes 127 s, against 0.1 s with `undo(records, [block])`.
2. **With large records, a small field is very slow to write back or undo in a block that isn't full.**
   This may be the same fault as bug 1 of the review above, but it needs only two fields.
   - Input: 31 video frames. Each is a 4-byte `seen` and then 6,220,800 bytes of `pixels`, and one loop
     writes `seen`. 2,000 times, `set` `seen` in block 0 and `write_back`.
   - Right: well under a second, since only 124 bytes change each time. With 32 frames, all 2,000 take
     under 1 ms.
   - Seen: 120 s, with the right bytes. With `undo` in place of `write_back` it's 75 s, against under 1 ms
     for 32 frames. Loading all 31 takes 70 ms, about as long as one of those write-backs.
3. **Each `Lanes` of a table with many columns takes far more than "a few KB" beyond its records.**
   - Input: one plan for 100 fields of 4 bytes, each with a loop that writes it. Make and keep 10,000
     `Lanes` from it, of 32 records each, as a program that holds its data in chunks would.
   - Right: about 170 MB. The records are 128 MB, and README.md says that lanes take as much memory as
     their records, "and a few KB besides".
   - Seen: a peak of 901 MB, which is 77 KB more for each. With one loop for all the fields it's 393 MB.
     With 4,000 columns and a loop for each, 1,000 `Lanes` of 32 records, or 512 MB, take 3.3 GB.

### For the owner to decide
None of these breaks a stated rule. In the first three a record is the bytes `x` and `dx`, one loop reads
`dx` and writes `x`, and the array starts as 1, 2, 3, 4.
- **Writing back undoes an edit that was made in the array, even to another field of another record.** Set
  record 1's `dx` to 9 in the array, and record 0's `x` to 7 in the lanes. Writing back gives 7, 2, 3, 4,
  although the loop only reads `dx`. README.md warns of it.
- **`load` drops appended records as well as edits.** Append 5, 6 and load the array again. The record is
  gone, with no failure or count. README.md warns of it.
- **Going back to a saved copy of the lanes doesn't reach the array.** Copy the lanes, set every `x` to 8,
  write back, and put the copy in their place. `write_back` returns 0, and the array stays 8, 2, 8, 4 while
  the lanes hold 1, 2, 3, 4. README.md doesn't mention copies.
- **A caller's own `Scalar` can alter records that weren't edited.** Read a byte as a flag that's true
  unless it's 0, and store it as 0 or 1. `get` a row of 0xf8s, clear lane 0 and `set` it. The other lanes'
  records become 0x01. The rule that this type breaks is in a comment in scalars.stet. README.md says
  only that such types aren't proved, and nothing checks it, even in a release.
- **One record of 25 MB takes 1.6 GB,** as README.md says. So a few very large records can need more
  memory than the machine has.
