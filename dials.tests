fn dial(name: Str, take levels: List<Int>) -> Dial<Int> { Dial { name, levels } }

fn switches(count: Size) -> List<Dial<Int>> { List.filled_by(count, n => dial("{n}", [0, 1])) }

test "levels keep the order that they were declared in" {
  panel = Panel.new([dial("users", [10, 100, 1000]), dial("timeout", [30, 5])])
  expect panel.whole().highest() == [2, 1]
  expect panel.point_of([100, 30]) == [1, 0]
  expect panel.setting_at([2, 1]) == [1000, 5]
}

test "dials that would make an empty or ambiguous map are refused" {
  expect Panel<Int>.new([]) fails :no_dials
  expect Panel.new([dial("a", [1]), dial("b", [])]) fails :no_levels("b")
  expect Panel.new([dial("a", [1]), dial("a", [2])]) fails :repeated_name("a")
  expect Panel.new([dial("a", [1, 2, 1])]) fails :repeated_level("a", 2)
}

test "the settings have to be countable" {
  expect Panel.new(switches(62)).whole().size() == 1 << 62
  expect Panel.new(switches(63)) fails :too_many_settings
}

test "a setting needs one declared level for each dial" {
  panel = Panel.new([dial("a", [1, 2]), dial("b", [3, 4])])
  expect panel.point_of([1]) fails :wrong_size(2, 1)
  expect panel.point_of([1, 3, 3]) fails :wrong_size(2, 3)
  expect panel.point_of([1, 2]) fails :unknown_level("b")
}

test "each error in a dial or a setting says what's wrong" {
  expect "{DialError.repeated_level("users", 2)}"
    == "the dial users repeats an earlier level at index 2"
  expect "{SettingError.wrong_size(2, 1)}" == "the setting has 1 level for 2 dials"
  expect "{SettingError.unknown_level("a")}" == "the setting has a level that the dial a doesn't"
  expect "{DialError.no_dials}" == "there are no dials"
  expect "{DialError.repeated_name("a")}" == "two dials are called a"
  expect "{DialError.no_levels("a")}" == "the dial a has no levels"
  expect "{DialError.too_many_settings}" == "the dials have more settings than an Int can count"
}
