// Draws heavy clouds of soft particles over a finished scene, at about a quarter of the usual cost.

pub module

import ./src/input

pub type Side = input.Side
pub type Puff = input.Puff
pub type Options = input.Options
pub type Problem = input.Problem
