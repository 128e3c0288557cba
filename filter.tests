expect Filter.only([1, 2]).has(1) and not Filter.only([1, 2]).has(3)
expect Filter.all_but([1, 2]).has(3) and not Filter.all_but([1, 2]).has(1)
expect Filter.only([2, 1, 2]) == Filter.only([1, 2])
expect Filter<Int>.nothing().is_empty() and not Filter<Int>.everything().is_empty()

// No list names source 3, so it stands for all the others.
fn small_filters() -> List<Filter<Int>> {
  lists: List<List<Int>> = [[], [0], [1], [0, 1], [1, 2], [0, 1, 2]]
  lists.map(list => Filter.only(list)) + lists.map(list => Filter.all_but(list))
}

test "filters combine as sets do" {
  for a in small_filters() {
    expect a.is_empty() == not [0, 1, 2, 3].any(source => a.has(source))
    for b in small_filters() {
      for source in 0..=3 {
        expect a.union(b).has(source) == (a.has(source) or b.has(source))
        expect a.intersection(b).has(source) == (a.has(source) and b.has(source))
        expect a.difference(b).has(source) == (a.has(source) and not b.has(source))
      }
    }
  }
}

test "an update in place takes some sources out, and then puts others in" {
  (before, added, removed) = (each(small_filters()), each(small_filters()), each(small_filters()))
  var filter = copy before
  filter.update(added, removed)
  expect filter == before.difference(removed).union(added)
}
