import boundary { Conflict, Dial, Mapper, SettingError, Trial, Verdict }
import ./searches { twelve_settings }

fn try_load(setting: [Int]) -> Verdict {
  if setting[0] * setting[1] <= 1000 { :passed } else { :failed }
}

test "a search ends with the right verdict for every setting" {
  var mapper = twelve_settings()
  while mapper.next_trial() is some(setting) { mapper.record(setting, try_load(setting)) }

  expect mapper.trials().size < 12
  setting = [each(10, 100, 1000), each(1, 4, 16, 64)]
  expect mapper.verdict_of(setting) == try_load(setting)
}

test "a verdict against the ordering is rejected with the trial that it conflicts with" {
  var mapper = twelve_settings()
  mapper.record([100, 4], :passed)
  mapper.record([100, 16], :failed)
  pass = Trial<Int> { number: 1, setting: [100, 4], verdict: :passed }
  failure = Trial<Int> { number: 2, setting: [100, 16], verdict: :failed }

  expect mapper.record([10, 4], :failed) fails Conflict { earlier: pass }
  expect mapper.record([100, 4], :failed) fails Conflict { earlier: pass }
  expect mapper.record([1000, 64], :passed) fails Conflict { earlier: failure }
  expect mapper.trials() == [pass, failure]
  expect "{Conflict { earlier: failure }}"
    == "the verdict conflicts with trial 2, in which [100, 16] failed"
}

test "a setting that isn't on the dials is rejected" {
  var mapper = twelve_settings()
  expect mapper.record([50, 4], :passed) fails :unknown_level("users")
  expect mapper.verdict_of([10]) fails :wrong_size(2, 1)
  expect mapper.trials().is_empty()
}

test "a search that's resumed from its trials goes on in the same way" {
  var first = twelve_settings(), second = twelve_settings()
  while first.next_trial() is some(setting) {
    expect second.next_trial() == setting
    first.record(setting, try_load(setting))

    second = twelve_settings()
    for trial in first.trials() { second.record(trial.setting, trial.verdict) }
  }

  expect second.next_trial() is none
}

test "levels can be text" {
  var mapper = Mapper<Text>.new([
    Dial { name: "disk", levels: ["memory", "ssd", "tape"] },
    Dial { name: "tls", levels: ["off", "on"] },
  ])

  mapper.record(["ssd", "on"], :passed)
  mapper.record(["tape", "on"], :failed)
  expect mapper.next_trial() == ["tape", "off"]
}

test "a report prints as a table" {
  var mapper = twelve_settings()
  mapper.record([100, 4], :passed)
  mapper.record([10, 16], :passed)
  expect "{mapper.report()}" == """
                     users   message KB
    highest passing  10      16
                     100     4
    lowest failing   (none)
    unknown          10      64
                     100     16 to 64
                     1000    1 to 64
    """
}

fn timeout_and_users() -> Mapper<Int> {
  Mapper.new([
    Dial { name: "timeout", levels: [30, 10, 5] },
    Dial { name: "users", levels: [1, 2] },
  ])
}

test "a range of unknown levels prints in the dial's own order" {
  var mapper = timeout_and_users()
  mapper.record([30, 2], :passed)
  expect "{mapper.report()}" == """
                     timeout  users
    highest passing  30       2
    lowest failing   (none)
    unknown          10 to 5  1 to 2
    """
}

test "when two things are wrong with the dials, the first is named" {
  (valid, empty) = (Dial<Int> { name: "a", levels: [1] }, Dial<Int> { name: "a", levels: [] })
  expect Mapper.new([valid, empty]) fails error and "{error}" == "two dials are called a"
  expect Mapper.new([empty, valid]) fails error and "{error}" == "the dial a has no levels"
}

test "when two things are wrong with a setting, its size is named, or else the first dial" {
  var mapper = timeout_and_users()
  expect mapper.record([7, 7], :passed) fails SettingError(error)
    and "{error}" == "the setting has a level that the dial timeout doesn't"
  expect mapper.record([7, 7, 7], :passed) fails SettingError(error)
    and "{error}" == "the setting has 3 levels for 2 dials"
}

type Option = disk(Disk) | users(Int)
type Disk = memory | ssd

test "a variant lets each dial have its own kind of level" {
  var mapper = Mapper<Option>.new([
    Dial { name: "disk", levels: [:disk(:memory), :disk(:ssd)] },
    Dial { name: "users", levels: [:users(1), :users(50)] },
  ])

  mapper.record([:disk(:ssd), :users(1)], :failed)
  expect mapper.verdict_of([:disk(:ssd), :users(50)]) == :failed
  expect "{mapper.report()}".contains("ssd")
}
