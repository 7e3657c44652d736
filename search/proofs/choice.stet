// Why none of the counts in choice.stet can overflow, and why it may pass over a whole region.
part of choice

// The most that a section can add to either side of a gain.
spec fn most_added(section: Section) -> Int {
  max(section.each.if_passed, section.each.if_failed) * (section.span.high - section.span.low + 1)
}

spec fn are_summable(sections: [Section]) -> Bool {
  (every section in sections { section.each.if_passed >= 0 and section.each.if_failed >= 0 })
    and sections.sum(section => most_added(section)) <= Int.max_value()
}

// Whether a count over the first few dials, all but the one that the point slides along, leaves
// room for that one's whole span.
spec fn fits_so_far(count: Int, region: Region, along: Int, done: Int) -> Bool {
  0 <= along < region.spans.size
    and 0 <= done <= region.spans.size
    and count >= 0
    and (if along < done { count * widths(region)[along] } else { count })
      <= product(widths(region)[..done])
}

proof fn next_factor_fits(count: Int, factor: Int, region: Region, along: Int, dial: Int) {
  require fits_so_far(count, region, along, dial), dial < region.spans.size
  require 0 <= factor <= widths(region)[dial]
  claim fits_so_far(if dial == along { count } else { count * factor }, region, along, dial + 1)
  claim 0 <= count * factor <= volume(region)

  grid.count_still_fits(region, dial, count, factor)
}

proof fn section_fits(sections: [Section], at: Int, position: Position) {
  require are_summable(sections), 0 <= at < sections.size

  spec section = sections[at]
  claim 0 <= section.each.if_passed * section.span.count_up_to(position) <= most_added(section)
  claim 0 <= section.each.if_failed * section.span.count_from(position) <= most_added(section)
  claim sections[..at + 1].sum(each => most_added(each)) <= Int.max_value()
}

proof fn corners_reach_furthest(unknown: [Region], region: Region) {
  claim every point: Point {
    if grid.lies_in(point, region) {
      grid.reach(unknown, :below, point) <= grid.reach(unknown, :below, region.highest())
        and grid.reach(unknown, :above, point) <= grid.reach(unknown, :above, region.lowest())
    }
  } by {
    reach_grows(unknown, :below, region.highest(), point)
    reach_grows(unknown, :above, region.lowest(), point)
  }
}

// A point reaches at least as much as any that it reaches.
proof fn reach_grows(unknown: [Region], side: grid.Side, from: [Int], point: [Int]) {
  require grid.is_on(side, from, point)
  claim grid.reach(unknown, side, point) <= grid.reach(unknown, side, from)

  prove every region in unknown {
    grid.volume_on(side, point, region) <= grid.volume_on(side, from, region)
  } by {
    products.grows_with_factors(
      grid.widths_on(side, point, region),
      grid.widths_on(side, from, region),
    )
  }
}
