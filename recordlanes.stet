// Regroups arrays of records into small blocks of like fields, for vector code.

pub module

import ./description

pub type Field = description.Field
pub type Loop = description.Loop
pub type PlanError = description.PlanError
