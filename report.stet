// The result of a search, finished or not.

// Each list is in the order of the first dial's levels, then the second's, and so on.
pub data Report<Level: Key + Copy + Owned> {
  dial_names: List<Text>,

  // A setting is known to pass if it's at or below one of these on every dial.
  highest_passing: List<List<Level>>,

  // A setting is known to fail if it's at or above one of these on every dial.
  lowest_failing: List<List<Level>>,

  // Every other setting is in exactly one of these.
  unknown: List<Region<Level>>,
}

// The settings from `lowest` to `highest` on every dial, including both. There are `size` of them.
pub data Region<Level: Key + Copy + Owned> { lowest: List<Level>, highest: List<Level>, size: Int }
