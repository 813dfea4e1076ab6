# Notes

## Open questions about the spec
- **May fields that different loops use share a group?** The spec only says which fields must. We
  say yes, where the loops' frequencies make that cheaper, since "how often" has no other use.
- **Is a block "changed" if it's given the values that it had?** We say yes. Nothing is compared.
- **Aligned to what?** We chose 32 bytes, which is an AVX2 vector. Stet can't ask for an address,
  so that's counted from the start of the memory that the groups share.
- **Should `write_back` refuse an array that isn't the one that was loaded?** We say no, and check only
  its size, since to tell we'd have to read all of it. So given another array of that size, it writes
  there and clears its marks, and the real one never gets the changes. And if you edit a record in the
  array after loading it, writing back its group and block undoes that edit.
- **Should `load` refuse while there are changes that weren't written back?** We say no, and drop them,
  since a caller may want only `to_records` or a total. So a forgotten `write_back` loses them silently.
- **Are there arrays of a few huge records?** We assume not. A block always has 32 lanes, so one record
  takes up to 64 times its size in memory. The alternative is to leave large unused fields in the
  caller's array, which `to_records` would then need.

## Rules that must always hold
1. I get back every byte that I didn't change, even padding, unused fields and the bits of a NaN.
2. Fields that exactly the same loops use are in the same group.
3. A field that no loop uses is never in a group with one that a loop uses.
4. Whatever I put in the last block's spare lanes, it never becomes a record or part of one.
5. Writing back delivers every change that I made, and touches no block that I didn't change.
6. Each field of a block is one aligned run, with its records in order.
7. A column never reaches any field but the one that I named.

## Other rules that a user would notice
- A loop with `runs: 0` still counts as using its fields.
- The loops only guide the layout. Any field can be read or changed, even one that no loop lists.
- Changing an unused field also writes back its block's padding, with the values that were loaded.
- Groups, and the runs in each, are in the order that their fields were listed. Padding comes last.
- Spare lanes are zero after a load, and then keep whatever is put in them.
- `load` keeps the memory of the largest array that the lanes have held.
- `to_records` includes changes that weren't written back, and leaves them marked.
- A record has 1 to 2^51 bytes, since a block of 32 has to fit in a list. An array may be empty.
