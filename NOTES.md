# Notes

## Open questions about the spec
- **May fields that different loops use share a group?** The spec only says which fields must. We
  say yes, where the loops' frequencies make that cheaper, since "how often" has no other use.
- **Is a block "changed" if it's given the values that it had?** We say yes. Nothing is compared.
- **Aligned to what?** We chose 32 bytes, which is an AVX2 vector. Stet can't ask for an address,
  so that's counted from the start of a group's memory.

## Rules that must always hold
1. I get back every byte of every record, even padding and fields that no loop uses.
2. Fields that exactly the same loops use are in the same group.
3. A field that no loop uses is never in a group with one that a loop uses.
4. Whatever I put in the last block's spare lanes, it never becomes a record or part of one.
5. Writing back delivers every change that I made, and touches no block that I didn't change.
6. Each field of a block is one aligned run, with its records in order.
