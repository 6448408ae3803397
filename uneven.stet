// Stores a sequence of differently sized variants in a few size groups, so that rare large values
// don't inflate all the small ones.

pub module

import ./byte_list
import ./plan

pub type Kind = plan.Kind
pub type Layout = plan.Layout
pub type Plan = plan.Plan
pub type PlanError = plan.PlanError

pub type ByteList = byte_list.ByteList
pub type Item = byte_list.Item
pub type Misfit = byte_list.Misfit
