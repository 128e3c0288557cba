// Work that's waiting for its time.

pub type Agenda<Item: Owned> { entries: Heap<Entry<Item>> }
  claim is_heap(@entries.items(), is_sooner)

pub data Entry<Item: Owned> { due: MonotonicTime, item: Item }

fn is_sooner<Item: Owned>(a: Entry<Item>, b: Entry<Item>) -> Bool { a.due < b.due }

pub fn Agenda.new() -> Agenda<Item> {
  claim result.waiting().size == 0

  Agenda { entries: Heap() }
}

pub fn Agenda.add(edit self, due: MonotonicTime, take item: Item) {
  spec added = Entry { due, item: old item }

  claim @holds(added)
  claim every entry in (old self).waiting() { @holds(entry) }
  claim every entry in @waiting() { identical(entry, added) or (old self).holds(entry) }

  @entries.push(Entry { due, item }, is_sooner)
}

// Edits every item, and leaves its time as it is.
pub fn Agenda.edit_items(edit self, change: pure fn(edit Item)) {
  var entries = replace(edit @entries, Heap()).into_list()
  for edit entry in entries { change(edit entry.item) }
  @entries = Heap.of(entries, is_sooner)
}

// Returns the distant future if nothing is waiting.
pub fn Agenda.next_due(self) -> MonotonicTime {
  claim every entry in @waiting() { result <= entry.due }

  @entries.peek()?.due else MonotonicTime.distant_future()
}

pub fn Agenda.take_due(edit self, now: MonotonicTime) -> List<Item> {
  // Nothing is lost.
  claim every entry in (old self).waiting() {
    if entry.due <= now {
      any item in result { identical(item, entry.item) }
    } else {
      @holds(entry)
    }
  }

  // Nothing is made up.
  claim every entry in @waiting() { (old self).holds(entry) }
  claim every item in result {
    any entry in (old self).waiting() { identical(item, entry.item) }
  }

  var items = List<Item>()
  while @entries.peek() is some(first) and first.due <= now {
    decreases @entries.size
    invariant every entry in (old self).waiting() {
      @holds(entry) or (entry.due <= now and any item in items { identical(item, entry.item) })
    }

    entry = @entries.pop(is_sooner) else panic("the heap has a first entry")
    items.push(entry.item)
  }

  items
}

pub spec fn Agenda.waiting(self) -> [Entry<Item>] { @entries.items() }

pub spec fn Agenda.holds(self, entry: Entry<Item>) -> Bool {
  any other in @waiting() { identical(other, entry) }
}
