// A set of sources, written as the ones that are in it or as the ones that aren't. The same type
// says what a listener wants, what it has given up and what a gateway is asking about.

pub type Filter<Source: Key + Copy + Owned> = include(Set<Source>) | exclude(Set<Source>)

pub fn Filter.only(sources: [Source]) -> Filter<Source> {
  claim every source: Source { result.has(source) == sources.has(source) }

  :include(Set.of(sources))
}

pub fn Filter.all_but(sources: [Source]) -> Filter<Source> {
  claim every source: Source { result.has(source) == not sources.has(source) }

  :exclude(Set.of(sources))
}

pub fn Filter.nothing() -> Filter<Source> { :include(Set()) }

pub fn Filter.everything() -> Filter<Source> { :exclude(Set()) }

pub fn Filter.has(self, source: Source) -> Bool {
  match self {
    :include(sources) => sources.has(source)
    :exclude(sources) => not sources.has(source)
  }
}

// An exclude list is never empty in this sense, since there may always be another source.
pub fn Filter.is_empty(self) -> Bool {
  claim result == (self is :include(_) and every source: Source { not @has(source) })

  self is :include(sources) and sources.is_empty()
}

pub fn Filter.intersection(self, other: Filter<Source>) -> Filter<Source> {
  claim every source: Source { result.has(source) == (@has(source) and other.has(source)) }

  match (self, other) {
    (:include(a), :include(b)) => :include(common(a, b))
    (:include(a), :exclude(b)) => :include(a.difference(b))
    (:exclude(a), :include(b)) => :include(b.difference(a))
    (:exclude(a), :exclude(b)) => :exclude(a.union(b))
  }
}

pub fn Filter.difference(self, other: Filter<Source>) -> Filter<Source> {
  claim every source: Source {
    result.has(source) == (@has(source) and not other.has(source))
  }

  claim (result is :exclude(_)) == (self is :exclude(_) and other is :include(_))

  match (self, other) {
    (:include(a), :include(b)) => :include(a.difference(b))
    (:include(a), :exclude(b)) => :include(common(a, b))
    (:exclude(a), :include(b)) => :exclude(a.union(b))
    (:exclude(a), :exclude(b)) => :include(b.difference(a))
  }
}

pub fn Filter.union(take self, other: Filter<Source>) -> Filter<Source> {
  claim every source: Source {
    result.has(source) == ((old self).has(source) or other.has(source))
  }

  claim (result is :exclude(_)) == (old self is :exclude(_) or other is :exclude(_))

  match take self {
    :include(a) => match other {
      :include(b) => :include(a.union(b))
      :exclude(b) => :exclude(b.difference(a))
    }
    :exclude(a) => match other {
      :include(b) => :exclude(without(a, b))
      :exclude(b) => :exclude(common(a, b))
    }
  }
}

// Adds and removes sources in place. With include lists, it takes time in proportion to those two,
// however long this filter is. A source that's in both counts as added.
pub fn Filter.update(edit self, added: Filter<Source>, removed: Filter<Source>) {
  claim every source: Source {
    @has(source) == (added.has(source) or ((old self).has(source) and not removed.has(source)))
  }

  // Unlike `difference`, `union` doesn't copy its list.
  lacking = replace(edit self, Filter.nothing()).complement().union(removed)
  self = lacking.complement().union(added)
}

fn Filter.complement(take self) -> Filter<Source> {
  match take self {
    :include(sources) => :exclude(sources)
    :exclude(sources) => :include(sources)
  }
}

// Walks the smaller set, so that a question about one source is cheap however long a list is.
fn common<Source: Key + Copy + Owned>(a: Set<Source>, b: Set<Source>) -> Set<Source> {
  if a.size <= b.size { a.intersection(b) } else { b.intersection(a) }
}

// Works in place, so that taking one source out of a long list is cheap.
fn without<Source: Key + Copy + Owned>(take a: Set<Source>, b: Set<Source>) -> Set<Source> {
  for source in b { a.swap_remove(source) }
  a
}
