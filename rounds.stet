// Collects lookups made by many nested tasks into bulk requests, and orders the rounds so that the
// requests to each source are as full as it can make them.

pub module

import ./plan as plans

pub type BatchLimit = plans.BatchLimit

pub type Delay = plans.Delay

pub type Source<S> = plans.Source<S>
pub type Plan<S: Key + Copy + Owned> = plans.Plan<S>
pub type PlanError<S> = plans.PlanError<S>
