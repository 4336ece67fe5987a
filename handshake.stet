// Pairs ball touches with the player samples that are close to them in time and position.

pub module

import ./rules

pub type Event = rules.Event
pub type Limits = rules.Limits
