# Notes

## Open questions about the spec
- **May fields that different loops use share a group?** The spec only says which fields must. We
  say yes, where the loops' frequencies make that cheaper, since "how often" has no other use.
- **Is a block "changed" if it's given the values that it had?** We say yes. Nothing is compared.
- **Aligned to what?** We chose 32 bytes, which is an AVX2 vector. Stet can't ask for an address,
  so that's counted from the start of the memory that the groups share.

## Rules that must always hold
1. I get back every byte that I didn't change, even padding, unused fields and the bits of a NaN.
2. Fields that exactly the same loops use are in the same group.
3. A field that no loop uses is never in a group with one that a loop uses.
4. Whatever I put in the last block's spare lanes, it never becomes a record or part of one.
5. Writing back delivers every change that I made, and touches no block that I didn't change.
6. Each field of a block is one aligned run, with its records in order.

## Other rules that a user would notice
- A loop with `runs: 0` still counts as using its fields.
- The loops only guide the layout. Any field can be read or changed, even one that no loop lists.
- Changing an unused field also writes back its block's padding, with the values that were loaded.
- Groups, and the runs in each, are in the order that their fields were listed. Padding comes last.
- Spare lanes are zero after a load, and then keep whatever is put in them.
- `load` keeps the memory of the largest array that the lanes have held.
- `load` drops changes that weren't written back. `to_records` includes them, and leaves them marked.
- `write_back` checks only the array's size, so it can't tell one array from another of that size.
- A record has 1 to 2^51 bytes, since a block of 32 has to fit in a list. An array may be empty.
