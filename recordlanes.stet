// Regroups arrays of records into small blocks of like fields, for vector code.

pub module

import ./blocks
import ./convert/runs
import ./description
import ./scalars
import ./plan

pub type Field = description.Field
pub type Loop = description.Loop
pub type PlanError = description.PlanError
pub type Plan = plan.Plan
pub type Group = plan.Group
pub type GroupContents = plan.GroupContents
pub type Column<T> = plan.Column<T>
pub type RawColumn = plan.RawColumn
pub type ColumnError = plan.ColumnError
pub trait Scalar = scalars.Scalar
pub type Lanes = blocks.Lanes
pub type PartialRecord = blocks.PartialRecord
pub type SizeMismatch = blocks.SizeMismatch
pub type NoSuchRecord = blocks.NoSuchRecord
pub type NoSuchBlock = blocks.NoSuchBlock
pub type ReceivedRecord = blocks.ReceivedRecord

// The number of records in a block.
pub const lane_count = runs.lane_count
