// Tracks which groups and sources anyone on a shared channel wants, so that a gateway forwards a
// feed only while somebody behind it cares.

pub module

import ./filter

pub type Filter<Source: Key + Copy + Owned> = filter.Filter<Source>
