# Notes

## Rules that must always hold
1. A record keeps every byte that I didn't change, even padding, unused fields and the bits of a NaN.
   That holds when I get it back, and when it's added or moved. An undone record has every byte that it
   had before my edits.
2. Fields that exactly the same loops use are in the same group. A field that no loop uses is never in a
   group with one that a loop uses.
3. Nothing from a spare lane, whatever I put there, or from a removed record ever becomes a record or
   part of one.
4. Writing back delivers every change that I made and didn't undo, and touches no block that I didn't
   change. Adding or moving a record changes the block that receives it, and no other. So after any mix
   of edits, undos, appends, removals and write-backs, cutting or extending my array and writing back
   leaves exactly the records that the lanes hold.
5. Each field of a block is one aligned run, with its records in order.
6. A column never reaches any field but the one that I named.
7. Undoing leaves the values and pending changes of every other block as they were. It's refused for a
   block that has received a record since the last load or write-back.
8. A refused call changes nothing.
9. Writing back, undoing and listing the changed blocks take time for the groups and blocks that
   changed, whether or not the last block is full.
10. Beyond their records and marks, lanes take at most a few KB and a few dozen bytes a field.

## Other rules that a user would notice
- Fields that exactly the same loops use start as one group. Unused fields and padding get one of their
  own. Two used groups are then merged, best pair first, while that lowers an estimate of the loops' cost.
  Each time a loop runs, it pays for each group that it uses: 2 bytes a record for following it, the
  group's size for reading it, and that size again if it writes there.
- A loop with `runs: 0` still counts as using its fields.
- The loops only guide the layout. Any field can be read or changed, even one that no loop lists.
- Groups, and the runs in each, are in the order that their fields were listed. Padding comes last. Each
  group starts a multiple of 64 bytes into the lanes' memory, whose own address is up to Stet's runtime.
- A block is changed even if it's given the values that it had. Nothing is compared.
- Changing an unused field also writes back its block's padding, with the values that were loaded.
- Spare lanes keep whatever is put in them, until a load, a call that adds or removes a record, or an
  undo of their block.
- A block that has received a record can't be undone even if that record has gone again since.
- A record that moves takes its pending changes along. A block that remains stays changed, even if the
  changed records went.
- Neither `load` nor a removal gives memory back. Lanes that grow may keep up to twice the memory of
  the most records that they've held.
- `to_records` includes changes that weren't written back, and leaves them marked.
- A record has 1 to 2^51 bytes, since a block of 32 has to fit in a list. An array may be empty.
