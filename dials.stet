// The caller's dials, and the translation between their levels and the search's positions.
import ./search/grid { Point, Position, Region, Span }
import ./search/products { product }

// The levels go from the easiest to the hardest. Only that order counts, so numbers may descend, as
// a timeout's would.
pub data Dial<Level: Key + Copy + Owned> { name: Text, levels: List<Level> }

pub type DialError =
  | no_dials
  | repeated_name(dial: Text)
  | no_levels(dial: Text)
  | repeated_level(dial: Text, index: Size)
  | too_many_settings

DialError is Shown {
  fn text(self) -> Text {
    match self {
      :no_dials => "there are no dials"
      :repeated_name(dial) => "two dials are called {dial}"
      :no_levels(dial) => "the dial {dial} has no levels"
      :repeated_level(dial, index) => "the dial {dial} repeats an earlier level at index {index}"
      :too_many_settings => "the dials have more settings than an Int can count"
    }
  }
}

pub type SettingError = wrong_size(dials: Size, levels: Size) | unknown_level(dial: Text)

SettingError is Shown {
  fn text(self) -> Text {
    match self {
      :wrong_size(dials, levels) => "the setting has {levels.with_noun("level", "levels")} for {dials.with_noun("dial", "dials")}"
      :unknown_level(dial) => "the setting has a level that the dial {dial} doesn't"
    }
  }
}

// One dial, with an index of its levels.
type Scale<Level: Key + Copy + Owned> {
  name: Text,
  levels: List<Level>,
  positions: Map<Level, Position>,
}
  claim @levels.size > 0
  claim every position, level in @levels { @positions.get(level) == position }
  claim every level, position in @positions {
    position < @levels.size and @levels[position] == level
  }

fn Scale.new(dial: Dial<Level>) -> Scale<Level> fails DialError {
  claim succeeds == has_valid_levels(dial)
  claim if succeeds { result.name == dial.name and result.levels == dial.levels }

  if dial.levels.is_empty() { fail :no_levels(dial.name) }

  var positions = Map<Level, Position>()
  for position, level in dial.levels {
    invariant every i in 0..position { positions.get(dial.levels[i]) == i }
    invariant every seen, at in positions { at < position and dial.levels[at] == seen }

    if positions.has(level) { fail :repeated_level(dial.name, position) }
    positions[level] = position
  }

  Scale { name: dial.name, levels: dial.levels, positions }
}

// A set of dials that has been checked.
pub type Panel<Level: Key + Copy + Owned> { scales: List<Scale<Level>> }
  claim @scales.size > 0
    and product(@scales.map(scale => Int(scale.levels.size))) <= Int.max_value()

pub fn Panel.new(dials: [Dial<Level>]) -> Panel<Level> fails DialError {
  claim succeeds == are_valid(dials)
  claim if succeeds { result.is_made_of(dials) }

  if dials.is_empty() { fail :no_dials }

  spec level_counts = dials.map(dial => Int(dial.levels.size))
  var scales = List<Scale<Level>>(), names = Set<Text>(), setting_count = 1
  for at, dial in dials {
    invariant scales.size == at and every i in 0..at {
      scales[i].name == dials[i].name and scales[i].levels == dials[i].levels
    }

    invariant every i in 0..at { has_valid_levels(dials[i]) }
    invariant every name: Text {
      names.has(name) == any i in 0..at { dials[i].name == name }
    }

    invariant every i in 0..at {
      every j in 0..i { dials[i].name != dials[j].name }
    }

    invariant setting_count == product(level_counts[..at])

    prove if are_valid(dials) { product(level_counts[..at + 1]) <= Int.max_value() } by {
      products.prefixes_are_smaller(level_counts)
    }

    if names.has(dial.name) { fail :repeated_name(dial.name) }
    names.add(dial.name)
    scales.push(Scale.new(dial))

    // Every count that the search makes is at most this one, so none of them can overflow.
    setting_count = setting_count.checked_mul(dial.levels.size) else fail :too_many_settings
  }

  prove scales.map(scale => Int(scale.levels.size)) == level_counts
  Panel { scales }
}

pub fn Panel.names(self) -> List<Text> {
  claim result.size == @scales.size and every at, name in result { name == @scales[at].name }

  @scales.map(scale => scale.name)
}

// The region that holds every setting.
pub fn Panel.whole(self) -> Region {
  claim @spans_exactly(result) and grid.is_countable(result)

  Region { spans: @scales.map(scale => span_of(scale.levels.size)) }
}

pub fn Panel.point_of(self, setting: [Level]) -> Point fails SettingError {
  claim succeeds == @has_setting(setting)
  claim if succeeds { @has_point(result) and result == @locate(setting) }

  if setting.size != @scales.size { fail :wrong_size(@scales.size, setting.size) }

  var point = Point()
  for dial, scale in @scales {
    invariant point.size == dial

    position = scale.positions.get(setting[dial]) else fail :unknown_level(scale.name)
    point.push(position)
  }

  point
}

// Release limit 1 (AGENTS.md): this is inline so that a generic caller's guards know the size of
// the setting without a claim.
pub inline fn Panel.setting_at(self, point: [Position]) -> List<Level> {
  proved require @has_point(point)
  claim @has_setting(result) and @locate(result) == point

  List.filled_by(@scales.size, dial => {
    levels = @scales[dial].levels
    levels[position_on(dial, point, levels.size)]
  })
}

// Release limit 1 (AGENTS.md): this keeps the span's guard out of the generic `Panel.whole`.
fn span_of(level_count: Size) -> Span {
  proved require level_count > 0

  Span { low: 0, high: level_count - 1 }
}

// Release limit 1 (AGENTS.md): the generic `setting_at` indexes its levels with this result, and
// can't lean on a claim that it's in range. The `if` shows that from the body alone. That `never`
// isn't reached does need the `require`, but this function isn't generic.
fn position_on(dial: Size, point: [Position], level_count: Size) -> Position {
  proved require dial < point.size and point[dial] < level_count

  position = point[dial]
  if position < level_count { position } else { never }
}

// Whether a search can be made of these dials.
pub spec fn are_valid<Level: Key + Copy + Owned>(dials: [Dial<Level>]) -> Bool {
  dials.size > 0
    and (every dial in dials { has_valid_levels(dial) })
    and (every i in 0..dials.size {
      every j in 0..i { dials[i].name != dials[j].name }
    })
    and product(dials.map(dial => Int(dial.levels.size))) < 1 << 63
}

spec fn has_valid_levels<Level: Key + Copy + Owned>(dial: Dial<Level>) -> Bool {
  dial.levels.size > 0 and every i in 0..dial.levels.size {
    every j in 0..i { dial.levels[i] != dial.levels[j] }
  }
}

pub spec fn Panel.is_made_of(self, dials: [Dial<Level>]) -> Bool {
  @scales.size == dials.size and every at in 0..dials.size {
    @scales[at].name == dials[at].name and @scales[at].levels == dials[at].levels
  }
}

pub spec fn Panel.spans_exactly(self, region: Region) -> Bool {
  region.spans.size == @scales.size and every dial in 0..@scales.size {
    region.spans[dial].low == 0 and region.spans[dial].high == @scales[dial].levels.size - 1
  }
}

pub spec fn Panel.has_point(self, point: [Position]) -> Bool {
  point.size == @scales.size
    and every dial in 0..point.size { point[dial] < @scales[dial].levels.size }
}

pub spec fn Panel.has_region(self, region: Region) -> Bool {
  @has_point(region.spans.map(span => span.high))
}

pub spec fn Panel.has_setting(self, setting: [Level]) -> Bool {
  setting.size == @scales.size
    and every dial in 0..setting.size { @scales[dial].levels.has(setting[dial]) }
}

// Where each level of a setting was declared. One that wasn't is put past the end of its dial, so
// that no claim can mistake it for a real one.
pub spec fn Panel.locate(self, setting: [Level]) -> [Position] {
  range_list(0, min(setting.size, @scales.size))
    .map(dial => @scales[dial].levels.find(setting[dial]) else @scales[dial].levels.size)
}
