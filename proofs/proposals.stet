// Why `next_trial` keeps its claims. None of this is ever run.
part of boundary

// The search compares points by their regions. This says the same of settings, counted one by one.
proof fn half_as_good_in_settings<Level: Key + Copy + Owned>(
  mapper: Mapper<Level>,
  proposal: List<Level>,
  left_out: [grid.Point],
) {
  require mapper.panel.has_setting(proposal)
  claim every other: List<Level> {
    if mapper.is_unknown(other)
        and not left_out.has(mapper.panel.locate(other))
        and choice.is_half_as_good(
          mapper.panel.locate(proposal),
          mapper.search.known.unknown,
          left_out,
        ) {
      mapper.sure_to_settle(other) <= 2 * mapper.sure_to_settle(proposal)
    }
  } by {
    // This is where the two ways of counting meet.
    sure_gains_agree(mapper, other)
    point: grid.Point = mapper.panel.locate(other)
    prove grid.lies_in(point, mapper.search.known.whole)
  }

  claim every other: List<Level> {
    if mapper.is_unknown(other)
        and not left_out.has(mapper.panel.locate(other))
        and choice.could_be_half_as_good(
          mapper.panel.locate(proposal),
          mapper.search.known.unknown,
          left_out,
        ) {
      mapper.sure_to_settle(other) <= 2 * mapper.could_settle(proposal)
    }
  } by {
    best_gains_agree(mapper, proposal)
    sure_gains_agree(mapper, other)
    point: grid.Point = mapper.panel.locate(other)
    prove grid.lies_in(point, mapper.search.known.whole)
  }
}

proof fn sure_gains_agree<Level: Key + Copy + Owned>(mapper: Mapper<Level>, setting: List<Level>) {
  require mapper.panel.has_setting(setting)
  claim mapper.sure_to_settle(setting)
    == choice.least_reach(mapper.search.known.unknown, mapper.panel.locate(setting))

  knowledge.reach_adds_up(mapper.search.known, :below, mapper.panel.locate(setting))
  knowledge.reach_adds_up(mapper.search.known, :above, mapper.panel.locate(setting))
}

proof fn best_gains_agree<Level: Key + Copy + Owned>(mapper: Mapper<Level>, setting: List<Level>) {
  require mapper.panel.has_setting(setting)
  claim mapper.could_settle(setting)
    == choice.most_reach(mapper.search.known.unknown, mapper.panel.locate(setting))

  knowledge.reach_adds_up(mapper.search.known, :below, mapper.panel.locate(setting))
  knowledge.reach_adds_up(mapper.search.known, :above, mapper.panel.locate(setting))
}
