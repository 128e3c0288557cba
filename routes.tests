type Small = Int where 0 <= it <= 2
data Toggle { channel: Small, is_exclude: Bool, sources: List<Small> }

test "routes match a filter for each channel, and free what nobody carries" (
  toggles: List<Toggle>,
) {
  var routes = Routes<Int, Text, Int>.new(), model = List.filled(3, Filter<Int>.nothing())
  for toggle in toggles {
    named = toggle.sources.map(source => Int(source))
    sources = if toggle.is_exclude { Filter.all_but(named) } else { Filter.only(named) }
    routes.toggle(toggle.channel, "news", sources)
    before = model[toggle.channel]
    model[toggle.channel] = before.difference(sources).union(sources.difference(before))

    for source in 0..=3 {
      expect routes.channels("news", source).sorted()
        == [0, 1, 2].filter(channel => model[channel].has(source))
      expect routes.channels("sport", source).is_empty()
    }

    carried = model[0].union(model[1]).union(model[2])
    for asked in [sources, Filter.everything(), Filter.only([0, 1, 2, 3])] {
      expect routes.uncarried("news", asked) == asked.difference(carried)
    }
  }

  for channel, carried in model { routes.toggle(channel, "news", carried) }
  expect routes.groups.is_empty()
}
