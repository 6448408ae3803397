// Stores a sequence of differently sized variants in a few size groups, so that rare large values
// don't inflate all the small ones.

pub module

import ./plan

pub type Kind = plan.Kind
pub type Layout = plan.Layout
pub type Plan = plan.Plan
pub type PlanError = plan.PlanError
