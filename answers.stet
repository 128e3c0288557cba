// The answers that a listener owes to checks. Each has a time, and the sources that it's about.

import ./agenda { Agenda, Entry }
import ./filter { Filter }

// The sources of each group that one answer is about.
pub type Checked<Group: Key + Copy + Owned, Source: Key + Copy + Owned> = Map<Group, Filter<Source>>

pub type CheckAnswers<Group: Key + Copy + Owned, Source: Key + Copy + Owned> {
  // An agenda can't find an entry again, so the newest stays outside it while more checks may share
  // it. If there's none, this is empty and is due in the distant future.
  newest: Entry<Checked<Group, Source>>,
  older: Agenda<Checked<Group, Source>>,
}

pub fn CheckAnswers.new() -> CheckAnswers<Group, Source> {
  CheckAnswers { newest: no_answer(), older: Agenda.new() }
}

fn no_answer<Group: Key + Copy + Owned, Source: Key + Copy + Owned>() -> Entry<Checked<Group, Source>> {
  Entry { due: MonotonicTime.distant_future(), item: Map() }
}

// The times at which a check may be answered, and the one that was drawn among them.
pub data Window { earliest: MonotonicTime, drawn: MonotonicTime, latest: MonotonicTime }

// Adds the sources to the newest answer if its time suits them, and otherwise to a new one.
pub fn CheckAnswers.add(edit self, group: Group, sources: Filter<Source>, window: Window) {
  if not (window.earliest <= @newest.due <= window.latest) {
    if not @newest.item.is_empty() { @older.add(@newest.due, replace(edit @newest.item, Map())) }

    @newest.due = window.drawn
  }

  earlier = @newest.item.swap_remove(group) else Filter.nothing()
  @newest.item[group] = earlier.union(sources)
}

// Returns the distant future if none is owed.
pub fn CheckAnswers.next_due(self) -> MonotonicTime { min(@newest.due, @older.next_due()) }

pub fn CheckAnswers.take_due(edit self, now: MonotonicTime) -> List<Checked<Group, Source>> {
  claim every group: Group, source: Source, earliest: MonotonicTime, latest: MonotonicTime {
    if (old self).has(group, source, earliest, latest) {
      (now < latest and @has(group, source, earliest, latest))
        or (earliest <= now and any checked in result { names(checked, group, source) })
    }
  }

  var due = @older.take_due(now)
  if now >= @newest.due { due.push(replace(edit @newest, no_answer()).item) }
  due
}

// An answer that's about this source is due between these times.
pub spec fn CheckAnswers.has(
  self,
  group: Group,
  source: Source,
  earliest: MonotonicTime,
  latest: MonotonicTime,
) -> Bool {
  (earliest <= @newest.due <= latest and names(@newest.item, group, source))
    or any entry in @older.waiting() {
      earliest <= entry.due <= latest and names(entry.item, group, source)
    }
}

pub spec fn names<Group: Key + Copy + Owned, Source: Key + Copy + Owned>(
  checked: Checked<Group, Source>,
  group: Group,
  source: Source,
) -> Bool {
  checked.get(group) is some(sources) and sources.has(source)
}
