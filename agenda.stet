// Work that's waiting for its time.

pub type Agenda<Item: Owned> { entries: Heap<Entry<Item>> }

type Entry<Item: Owned> { due: MonotonicTime, item: Item }

fn is_sooner<Item: Owned>(a: Entry<Item>, b: Entry<Item>) -> Bool { a.due < b.due }

pub fn Agenda.new() -> Agenda<Item> { Agenda { entries: Heap() } }

pub fn Agenda.add(edit self, due: MonotonicTime, take item: Item) {
  @entries.push(Entry { due, item }, is_sooner)
}

// Returns the distant future if nothing is waiting.
pub fn Agenda.next_due(self) -> MonotonicTime {
  @entries.peek()?.due else MonotonicTime.distant_future()
}

pub fn Agenda.take_due(edit self, now: MonotonicTime) -> List<Item> {
  var items = List<Item>()
  while @entries.peek() is some(first) and first.due <= now {
    decreases @entries.size

    entry = @entries.pop(is_sooner) else panic("the heap has a first entry")
    items.push(entry.item)
  }

  items
}
