// Why `next_trial` keeps its claims. None of this is ever run.
part of boundary

// The search compares points by their regions, and the claims count settings one by one. The two
// agree on what's unknown, and on how much a trial would settle.
proof fn regions_agree_with_settings<Level: Key + Copy + Owned>(mapper: Mapper<Level>) {
  spec unknown = mapper.search.known.unknown
  claim grid.total_volume(unknown) == mapper.search.known.open_points().size <= Int.max_value()
  claim every setting: List<Level> {
    if mapper.is_unknown(setting) {
      point: grid.Point = mapper.panel.locate(setting)
      grid.times_covered(unknown, point) > 0
        and mapper.sure_to_settle(setting) == choice.least_reach(unknown, point)
        and mapper.could_settle(setting) == choice.most_reach(unknown, point)
    }
  } by {
    gains_agree(mapper, setting)
    point: grid.Point = mapper.panel.locate(setting)
    prove grid.lies_in(point, mapper.search.known.whole)
  }

  knowledge.unknown_adds_up(mapper.search.known)
}

proof fn gains_agree<Level: Key + Copy + Owned>(mapper: Mapper<Level>, setting: List<Level>) {
  require mapper.panel.has_setting(setting)

  spec known = mapper.search.known
  spec point = mapper.panel.locate(setting)
  claim mapper.sure_to_settle(setting) == choice.least_reach(known.unknown, point)
  claim mapper.could_settle(setting) == choice.most_reach(known.unknown, point)

  knowledge.reach_adds_up(known, :below, point)
  knowledge.reach_adds_up(known, :above, point)
}
