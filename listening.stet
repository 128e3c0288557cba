// Tracks which groups and sources anyone on a shared channel wants, so that a gateway forwards a
// feed only while somebody behind it cares.
//
// A Listener and a Gateway do no input or output. The caller passes in each message and the time,
// sends whatever is returned to everyone on the channel, and calls `tick` when `next_tick` says. A
// Relay works in the same way, as a Gateway on several channels and a Listener on the one above.

pub module

must only panic explicitly

import ./feeds
import ./filter
import ./gateway
import ./listener
import ./message
import ./relay
import ./timing

pub type Robustness = timing.Robustness

pub type Listener<Group: Key + Copy + Owned, Source: Key + Copy + Owned> =
  listener.Listener<Group, Source>

pub type Gateway<Group: Key + Copy + Owned, Source: Key + Copy + Owned> =
  gateway.Gateway<Group, Source>

pub type Relay<Channel: Key + Copy + Owned, Group: Key + Copy + Owned, Source: Key + Copy + Owned> =
  relay.Relay<Channel, Group, Source>

pub type Outgoing<Channel: Key + Copy + Owned, Group: Key + Copy + Owned, Source: Key + Copy + Owned> =
  relay.Outgoing<Channel, Group, Source>

pub type ChannelChange<Channel: Key + Copy + Owned, Group: Key + Copy + Owned, Source: Key + Copy + Owned> =
  relay.ChannelChange<Channel, Group, Source>

pub type RelayError = relay.RelayError

pub type Filter<Source: Key + Copy + Owned> = filter.Filter<Source>
pub type Change<Group: Key + Copy + Owned, Source: Key + Copy + Owned> = feeds.Change<Group, Source>

pub type Report<Group: Key + Copy + Owned, Source: Key + Copy + Owned> =
  message.Report<Group, Source>

pub type Query<Group: Key + Copy + Owned, Source: Key + Copy + Owned> = message.Query<Group, Source>
pub type Check<Group: Key + Copy + Owned, Source: Key + Copy + Owned> = message.Check<Group, Source>
pub type GatewayId = message.GatewayId

pub type Timing = timing.Timing
pub type Draw = timing.Draw

// `Random.below(draws)` makes a Draw.
pub const draws = timing.draws
