# Reviews

## 2027-01-07, at 6c14f53
No wrong answer, lost data or panic was found. Two things take minutes where seconds would do.

### What was tried
All of it ran in optimized builds of a separate program that imports the package.
- README.md's example, which prints what it says.
- About 32,000 random runs against a plain array, on layouts of up to 44 fields with gaps and odd sizes.
  Each mixed 40 edits, undos, appends, removals, loads, write-backs and refused calls, with noise in the
  spare lanes and in the bytes that `undo` mustn't take. 240 of them had 5 to 7 MB, on three or four cores.
- The bits of NaNs, empty and non-ASCII names, another plan's column, and undoing a block that lost
  records from its end.
- Times for wide tables, changing the number of records or the loops.

Not tried: a `Scalar` of the caller's own, records of many MB, and other processors.

### Bugs
1. **In a wide table, a last block that isn't full is hundreds of times slower to write back or undo.**
   - Input: 4,000 fields of 8 bytes, side by side, each with a loop that reads just that field. Start with
     no records. 1,000 times, `append` one record, extend the array and `write_back`.
   - Right: about a second. README.md names a table of this shape, and the same job takes 0.6 s if each
     loop writes its field instead.
   - Seen: 229 s, with the right bytes. With 1,000 fields it's 12 s, against 0.06 s.
   - `undo` is slow there too, whether the loops read or write. With those 1,000 records and every field
     edited, undoing the last block takes 130 ms, and undoing the first under 1 ms. Loading all of them
     again, which `undo` was asked for to avoid, takes 20 to 25 ms.
2. **Planning takes minutes when each column's loop reads many columns.**
   - Input: 4,000 fields of 4 bytes, side by side, named `column0` to `column3999`. Each has a loop that
     writes it and reads all the others, as when each column is estimated from the rest.
   - Right: seconds. README.md says that "a table of 4,000 columns with a loop for each takes a few
     seconds, and up to a few hundred MB". Every loop uses every field, so there's just one group.
   - Seen: `Plan` takes 288 s, and gives that group. The program peaks at 630 MB, with its lists of names.
     2,000 columns take 27 s, and 1,000 take 1.7 s. If each of 4,000 loops reads only the 100 columns
     before its own, it takes 13 s.

### For the owner to decide
README.md gives each of these, and the program does as it says.
- **`undo` trusts any array of the right size.** Load the u32s 1, 2, edit them, and undo from 5, 6. It
  returns 1, and the lanes hold 5, 6 with no changed block. Writing back to the real array returns 0 and
  leaves 1, 2, so the two disagree without warning. It's the same gap that `write_back` has.
- **"Cancel every edit" cancels nothing after an append,** or a removal that moves a record. Load 99
  records, edit block 1, append one, extend the array, and call `undo(records, changed_blocks())`. It's
  refused for block 3, and block 1 keeps its edit. Writing back to lift the refusal makes that edit
  permanent. Listing just block 1 works, but only a refusal tells a caller which blocks to leave out. This
  is question 1 in NOTES.md.
- **Putting back a saved row of floats loses a NaN's bits.** Load the F32 bits 0xffff8040, `get` the row,
  `set` it to 1.0, and `set` the saved row. The record is then 0x7fc00000. That matters where a float holds
  a packed color. `undo` keeps the bits.
