// Laws about several calls. This file is only here for its proofs, and users can't import it.

import ./blocks { Lanes, editing_keeps_other_runs }
import ./convert/runs { lane_count }
import ./plan { Column, RawColumn }
import ./scalars { Scalar }

// `get` returns what was `set`.
fn set_then_get<T: Scalar>(
  edit lanes: Lanes,
  column: Column<T>,
  block: Int,
  row: [T; lane_count],
) -> [T; lane_count] {
  claim every lane in 0..lane_count { identical(result[lane], row[lane]) }

  lanes.set(column, block, row)
  lanes.get(column, block)
}

// A generic function is only proved for the types that it's called with, so this calls each.
pub fn with_every_type(edit lanes: Lanes, block: Int) {
  with_type<u8>(edit lanes, block)
  with_type<i8>(edit lanes, block)
  with_type<u16>(edit lanes, block)
  with_type<i16>(edit lanes, block)
  with_type<u32>(edit lanes, block)
  with_type<i32>(edit lanes, block)
  with_type<u64>(edit lanes, block)
  with_type<Int>(edit lanes, block)
  with_type<F32>(edit lanes, block)
  with_type<F64>(edit lanes, block)
}

fn with_type<T: Scalar>(edit lanes: Lanes, block: Int) {
  _ = set_then_get(edit lanes, lanes.plan.column<T>("any"), block, [T.zero; lane_count])
}

// Whatever is written through `edit_bytes` is what `bytes` then lends. It marks just its own group
// and block, and leaves every other run alone.
pub fn overwrite(edit lanes: Lanes, column: RawColumn, block: Int, run: [u8]) {
  claim lanes.bytes(column, block) == run
  claim lanes.adds_mark(old lanes, column, block)
  claim lanes.keeps_other_runs(old lanes, column, block)
  claim if (old lanes).tracks_untidy() { lanes.tracks_untidy() }

  lanes.edit_bytes(column, block).copy_from(run)
  proof editing_keeps_other_runs(lanes, old lanes, column, block)
}
