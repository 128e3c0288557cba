// At most one timer for each name. Unlike an Agenda's items, they can be moved and canceled.

import sorted { SortedMap }

pub type Timers<Name: Key + Copy + Owned> {
  slots: Map<Name, Slot>,
  queue: SortedMap<Slot, Name>,
  next_serial: Int,
}
  claim @queue.is_valid()
  claim every name, slot in @slots { slot.1 < @next_serial and @queue.get(slot) == name }
  claim every entry in @queue.entries() { @slots.get(entry.value) == entry.key }

// When a timer is due, and a serial number to break ties, since names needn't have an order.
type Slot = (MonotonicTime, Int)

pub fn Timers.new() -> Timers<Name> {
  claim every name: Name, time: MonotonicTime { not result.is_due(name, time) }

  Timers { slots: Map(), queue: SortedMap.new(), next_serial: 0 }
}

pub fn Timers.is_due(self, name: Name, time: MonotonicTime) -> Bool {
  @slots.get(name) is some(slot) and slot.0 <= time
}

pub fn Timers.set(edit self, name: Name, due: MonotonicTime) {
  claim every other: Name, time: MonotonicTime {
    @is_due(other, time) == if other == name { due <= time } else { (old self).is_due(other, time) }
  }

  if @slots.get(name) is some(slot) {
    if slot.0 == due { return }
    _ = @queue.remove(slot)
  }

  @slots[name] = (due, @next_serial)
  _ = @queue.put((due, @next_serial), name)
  @next_serial += 1
}

// Sets a timer, unless it's due by then already.
pub fn Timers.bring_forward(edit self, name: Name, due: MonotonicTime) {
  claim every other: Name, time: MonotonicTime {
    @is_due(other, time) == ((old self).is_due(other, time) or (other == name and due <= time))
  }

  if not @is_due(name, due) { @set(name, due) }
}

pub fn Timers.cancel(edit self, name: Name) {
  claim every other: Name, time: MonotonicTime {
    @is_due(other, time) == (other != name and (old self).is_due(other, time))
  }

  if @slots.swap_remove(name) is some(slot) { _ = @queue.remove(slot) }
}

pub fn Timers.names(self) -> List<Name> { @slots.keys() }

// Returns the distant future if no timer is set.
pub fn Timers.next_due(self) -> MonotonicTime {
  claim every name: Name, time: MonotonicTime {
    if @is_due(name, time) { result <= time }
  }

  first = @queue.first() else return MonotonicTime.distant_future()
  first.key.0
}

// The timers that are due, soonest first. They stay due until they're moved or canceled.
pub fn Timers.due_by(self, now: MonotonicTime) -> List<Name> {
  claim every name: Name { result.has(name) == @is_due(name, now) }

  var names = List<Name>()
  for entry in @queue.iter() {
    invariant names.size + _rest.entries().size == @queue.entries().size
    invariant identical(_rest.entries(), @queue.entries()[names.size..])
    invariant every at, name in names {
      name == @queue.entries()[at].value and @queue.entries()[at].key.0 <= now
    }

    if now < entry.key.0 { break }
    names.push(entry.value)
  }

  names
}
