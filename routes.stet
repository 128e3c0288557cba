// Which channels carry each source of each group. It answers without walking the other channels.

import ./filter { Filter }

pub type Routes<Channel: Key + Copy + Owned, Group: Key + Copy + Owned, Source: Key + Copy + Owned> {
  groups: Map<Group, Carriers<Channel, Source>>,
}

// A channel carries a source if it's in exclude mode or it lists the source, but not if it's both.
type Carriers<Channel: Key + Copy + Owned, Source: Key + Copy + Owned> {
  excluding: Set<Channel>,
  listing: Map<Source, Set<Channel>>,
}
  claim every _, channels in @listing { not channels.is_empty() }

pub fn Routes.new() -> Routes<Channel, Group, Source> {
  claim every channel: Channel, group: Group, source: Source {
    not result.has(channel, group, source)
  }

  Routes { groups: Map() }
}

pub fn Routes.channels(self, group: Group, source: Source) -> List<Channel> {
  claim every channel: Channel { result.has(channel) == @has(channel, group, source) }

  carriers = @groups.get(group) else return []
  listing = carriers.listing.get(source) else return carriers.excluding.keys()
  listing.difference(carriers.excluding).union(carriers.excluding.difference(listing)).into_list()
}

// Returns those of the given sources that no channel carries.
pub fn Routes.uncarried(self, group: Group, sources: Filter<Source>) -> Filter<Source> {
  claim every source: Source {
    result.has(source) == (sources.has(source) and not @is_carried(group, source))
  }

  carriers = @groups.get(group) else return sources
  match sources {
    :include(named) => :include(named.filter(source => not carriers.has_any(source)))
    :exclude(_) => sources.difference(carriers.union())
  }
}

// Starts those of the sources that the channel doesn't carry, and stops those that it does.
pub fn Routes.toggle(edit self, channel: Channel, group: Group, sources: Filter<Source>) {
  claim every other: Channel, other_group: Group, source: Source {
    is_toggled = other == channel and other_group == group and sources.has(source)
    @has(other, other_group, source) == ((old self).has(other, other_group, source) != is_toggled)
  }

  if sources.is_empty() { return }
  edit carriers = @groups.get_or_insert(group, Carriers { excluding: Set(), listing: Map() })
  carriers.toggle(channel, sources)
  if carriers.excluding.is_empty() and carriers.listing.is_empty() { @groups.swap_remove(group) }
}

fn Carriers.has_any(self, source: Source) -> Bool {
  claim result == any channel: Channel { @has(channel, source) }

  listing = @listing.get(source) else return not @excluding.is_empty()

  // A channel carries it if it's in one of these sets and not the other, so some channel does
  // exactly when the sets differ.
  listing != @excluding
}

// All that any channel carries.
fn Carriers.union(self) -> Filter<Source> {
  claim every source: Source { result.has(source) == @has_any(source) }

  listed = @listing.keys()
  if @excluding.is_empty() { return Filter.only(listed) }
  Filter.all_but(listed.filter(source => not @has_any(source)))
}

fn Carriers.toggle(edit self, channel: Channel, sources: Filter<Source>) {
  claim every other: Channel, source: Source {
    is_toggled = other == channel and sources.has(source)
    @has(other, source) == ((old self).has(other, source) != is_toggled)
  }

  if sources is :exclude(_) { toggle_member(edit @excluding, channel) }
  match sources {
    :include(named) | :exclude(named) => for source in named {
      invariant every other: Channel, listed: Source {
        is_toggled = other == channel and named.has(listed) and not _rest.has(listed)
        @lists(other, listed) == ((old self).lists(other, listed) != is_toggled)
      }

      @toggle_listing(channel, source)
    }
  }
}

fn Carriers.toggle_listing(edit self, channel: Channel, source: Source) {
  edit listing = @listing.get_or_insert(source, Set())
  toggle_member(edit listing, channel)
  if listing.is_empty() { @listing.swap_remove(source) }
}

fn toggle_member<Channel: Key + Copy + Owned>(edit channels: Set<Channel>, channel: Channel) {
  if not channels.swap_remove(channel) { channels.add(channel) }
}

pub spec fn Routes.has(self, channel: Channel, group: Group, source: Source) -> Bool {
  @groups.get(group) is some(carriers) and carriers.has(channel, source)
}

pub spec fn Routes.is_carried(self, group: Group, source: Source) -> Bool {
  any channel: Channel { @has(channel, group, source) }
}

spec fn Carriers.has(self, channel: Channel, source: Source) -> Bool {
  @excluding.has(channel) != @lists(channel, source)
}

spec fn Carriers.lists(self, channel: Channel, source: Source) -> Bool {
  @listing.get(source) is some(channels) and channels.has(channel)
}
