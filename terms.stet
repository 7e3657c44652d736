// The terms that the claims of boundary.stet are written in. None of this is ever run.
part of boundary

// Whether this is a setting of the dials, and no trial so far settles it.
spec fn Mapper.is_unknown(self, setting: [Level]) -> Bool {
  @panel.has_setting(setting) and not is_settled(@search.known.trials, @panel.locate(setting))
}

spec fn Mapper.is_skipped(self, setting: [Level]) -> Bool {
  @panel.has_setting(setting) and @skips.points().has(@panel.locate(setting))
}

// With 500 or fewer settings unknown, none is sure to settle more than twice as many as this one.
internal spec fn Mapper.meets_bound(self, setting: [Level]) -> Bool {
  @search.known.open_points().size > 500 or every other: List<Level> {
    if @is_rival(other, setting) { @sure_to_settle(other) <= 2 * @sure_to_settle(setting) }
  }
}

// A proposal is compared with every unknown setting, but a stand-in with none that's skipped.
spec fn Mapper.is_rival(self, other: [Level], proposal: [Level]) -> Bool {
  @is_unknown(other) and not (@is_stand_in(proposal) and @is_skipped(other))
}

// A stand-in is only a gamble if the usual proposal is.
internal spec fn Mapper.is_gamble(self, proposal: [Level]) -> Bool {
  @search.first_choice() is some(usual)
    and @search.gambler.has_bet_on(usual)
    and @search.gambler.has_bet_near(@panel.locate(proposal))
}

spec fn Mapper.is_stand_in(self, proposal: [Level]) -> Bool {
  @search.first_choice() is some(point) and point != @panel.locate(proposal)
}

spec fn Mapper.may_gamble(self) -> Bool { not @search.gambler.bets.is_empty() }

// How many unknown settings a trial would settle, with whichever verdict settles fewer.
spec fn Mapper.sure_to_settle(self, setting: [Level]) -> Int {
  tried = @panel.locate(setting)
  min(
    @search.known.open_points().count(point => knowledge.carries_over(:passed, tried, point)),
    @search.known.open_points().count(point => knowledge.carries_over(:failed, tried, point)),
  )
}

// The same, with whichever verdict settles more.
spec fn Mapper.could_settle(self, setting: [Level]) -> Int {
  tried = @panel.locate(setting)
  max(
    @search.known.open_points().count(point => knowledge.carries_over(:passed, tried, point)),
    @search.known.open_points().count(point => knowledge.carries_over(:failed, tried, point)),
  )
}

// Whether the trial with this number really had this setting and verdict, and has this status.
spec fn Mapper.is_recorded(self, trial: Trial<Level>, status: ledger.Status) -> Bool {
  @ledger.is_marked(trial.number, status)
    and @panel.has_setting(trial.setting)
    and @ledger.entries[trial.number - 1].trial.point == @panel.locate(trial.setting)
    and @ledger.entries[trial.number - 1].trial.verdict == trial.verdict
}

// Whether these are all the trials that have this status, once each and in order.
spec fn Mapper.is_list_of(self, trials: [Trial<Level>], status: ledger.Status) -> Bool {
  (every trial in trials { @is_recorded(trial, status) })
    and (every at in 1..trials.size { trials[at - 1].number < trials[at].number })
    and every number: Int {
      if @ledger.is_marked(number, status) {
        any trial in trials { trial.number == number }
      }
    }
}

// Whether this is a highest passing or lowest failing setting with too little backing, and its
// verdict and figures are true.
spec fn Mapper.is_due(self, check: Check<Level>, runs: Int) -> Bool {
  point = @panel.locate(check.setting)
  @panel.has_setting(check.setting)
    and (any trial in @search.known.edge {
      trial.point == point and trial.verdict == check.verdict
    })
    and check.backing == times_settled(@search.known.trials, point)
    and check.backing < runs
    and check.stake == backing.points_lost_without(point, @search.known)
}

// Whether the setting's verdict, if it has one, follows from at least this many standing trials.
spec fn Mapper.is_confirmed(self, setting: [Level], runs: Int) -> Bool {
  not @panel.has_setting(setting)
    or @is_unknown(setting)
    or times_settled(@search.known.trials, @panel.locate(setting)) >= runs
}

// Whether these are the highest settings that passed, or the lowest that failed. Each had a trial
// with this verdict, none is at or below another, and every trial with this verdict follows from
// one.
spec fn Mapper.is_edge(self, settings: [List<Level>], verdict: Verdict) -> Bool {
  (every setting in settings { @panel.has_setting(setting) })
    and knowledge.is_edge(
      settings.map(setting => @panel.locate(setting)),
      verdict,
      @search.known.trials,
    )
}

// Whether both corners are settings of the dials, and they're the right way around.
spec fn Mapper.is_on_dials(self, region: Region<Level>) -> Bool {
  @panel.has_setting(region.lowest)
    and @panel.has_setting(region.highest)
    and is_no_higher(@panel.locate(region.lowest), @panel.locate(region.highest))
}

// Every setting of the dials, once each, as the positions of its levels.
spec fn Mapper.all_points(self) -> [[Int]] { points_in(@search.known.whole.spans) }

spec fn Mapper.has_true_size(self, region: Region<Level>) -> Bool {
  region.size == @all_points().count(point => {
    is_between(@panel.locate(region.lowest), point, @panel.locate(region.highest))
  })
}

spec fn Mapper.is_inside(self, setting: [Level], region: Region<Level>) -> Bool {
  is_no_higher(@panel.locate(region.lowest), @panel.locate(setting))
    and is_no_higher(@panel.locate(setting), @panel.locate(region.highest))
}
