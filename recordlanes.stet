// Regroups arrays of records into small blocks of like fields, for vector code.

pub module

import ./description
import ./plan

pub type Field = description.Field
pub type Loop = description.Loop
pub type PlanError = description.PlanError
pub type Plan = plan.Plan
pub type Group = plan.Group
