fn at(seconds: Int) -> MonotonicTime { MonotonicTime.distant_past() + seconds * 1s }

fn Interest.filter_at(self, seconds: Int) -> Filter<Source> {
  @wanted_at(at(seconds), Filter.everything())
}

test "exclude lists block only what all of them name" {
  var interest = Interest<Int>.new()
  interest.extend(Filter.all_but([1, 2]), at(10))
  interest.extend(Filter.all_but([2, 3]), at(20))
  expect interest.filter_at(9) == Filter.all_but([2])
  expect interest.filter_at(10) == Filter.all_but([2, 3])
  expect interest.filter_at(20) == Filter.nothing()
}

test "an include list overrides an exclusion, and outlives exclude mode" {
  var interest = Interest<Int>.new()
  interest.extend(Filter.all_but([1, 2]), at(10))
  interest.extend(Filter.only([1]), at(20))
  expect interest.filter_at(9) == Filter.all_but([2])
  expect interest.filter_at(10) == Filter.only([1])
}

test "a source is no longer listed once it shares the others' deadline" {
  var interest = Interest<Int>.new()
  for n in 1..=100 { interest.extend(Filter.all_but([n]), at(n)) }
  expect interest.listed.keys() == [100]
}

test "sources that have ended are freed, but not while they're being blocked" {
  var interest = Interest<Int>.new()
  interest.extend(Filter.only([1]), at(5))
  interest.extend(Filter.all_but([1]), at(10))
  interest.extend(Filter.only([2]), at(20))
  interest.forget_ended(at(9))
  expect interest.filter_at(9) == Filter.all_but([1])
  interest.forget_ended(at(10))
  expect interest.listed.keys() == [2]
}

type Named = Int where 0 <= it <= 2
type Second = Int where 0 <= it <= 5
data Move { is_extension: Bool, is_exclude: Bool, sources: List<Named>, time: Second }

test "an interest matches an array with a deadline for each source" (moves: List<Move>) {
  var interest = Interest<Int>.new(), model = [0; 4]
  for move in moves {
    named = move.sources.map(source => Int(source))
    filter = if move.is_exclude { Filter.all_but(named) } else { Filter.only(named) }
    if move.is_extension {
      interest.extend(filter, at(move.time))
    } else {
      interest.shorten(filter, at(move.time))
    }

    for source, edit deadline in model {
      if named.has(source) != move.is_exclude {
        deadline = if move.is_extension {
          max(deadline, move.time)
        } else {
          min(deadline, move.time)
        }
      }

      expect interest.deadline(source) == at(deadline)
      expect interest.filter_at(2).has(source) == (2 < deadline)
    }
  }
}
