import page { FakeStorage }

with Storage = FakeStorage.new()

// The fish is hidden for just the last 450 ticks.
fn won_at(steps: Int) -> Meter {
  var meter = Meter.new()
  while meter.ending() is none { meter.step(meter.steps >= steps - 900, false) }
  meter
}

fn listed(records: Records) -> List<Int?> { Challenge.all.map(challenge => records.of(challenge)) }

test "two tabs keep the faster win for each challenge" {
  var one = Records.new(), other = Records.new()
  expect one.note(:first_light, won_at(1486))
  expect not other.note(:first_light, won_at(1860)) and other.note(:too_dim, won_at(1560))
  for records in [one, other, Records.new()] {
    expect listed(records) == [247, none, none, 260, none]
  }
}

test "a win in the same tenth of a second is a tie, and isn't a new record" {
  var records = Records.new()
  expect records.note(:moonlight, won_at(1486))
  expect not records.note(:moonlight, won_at(1486)) and not records.note(:moonlight, won_at(1482))
  expect records.note(:moonlight, won_at(1480)) and Records.new().of(:moonlight) == 246
}

test "a loss is no record, but the fastest and slowest possible wins are" {
  var records = Records.new()
  expect won_at(5402).level == 449 and not records.note(:deep_blue, won_at(5402))
  expect Storage.keys(:local) == []
  expect records.note(:deep_blue, won_at(5400)) and Records.new().of(:deep_blue) == 900
  expect records.note(:deep_blue, won_at(900)) and Records.new().of(:deep_blue) == 150
}

test "a record that can't be read counts as none, and the next win is saved over it" {
  text = each("", "nonsense", "-5", "0", "149", "901", "24.7", "null", "99999999999999999999")
  _ = Storage.set(:local, key(:too_dim), text)
  var records = Records.new()
  expect records.of(:too_dim) is none
  expect records.note(:too_dim, won_at(1860)) and Records.new().of(:too_dim) == 310
}

test "a record whose save was refused lasts for the visit, and is saved at the next win" {
  var records = Records.new()
  Storage.set.answer_next(false)
  expect records.note(:first_light, won_at(1486))
  expect records.of(:first_light) == 247 and Records.new().of(:first_light) is none
  expect not records.note(:first_light, won_at(1860)) and Records.new().of(:first_light) == 247
}

test "however two tabs take turns to win, each record is the fastest win so far" (
  wins: List<(Bool, Challenge, u8)>,
) {
  var tabs = [Records.new(), Records.new()], fastest = List.filled(5, 9999)
  for (is_other, challenge, delay) in wins {
    steps = 1400 + 2 * Int(delay)
    is_record = tabs[if is_other { 1 } else { 0 }].note(challenge, won_at(steps))
    expect is_record == (steps / 6 < fastest[Int(challenge)])

    fastest[Int(challenge)] = min(fastest[Int(challenge)], steps / 6)
    expect listed(Records.new()).map(record => record else 9999) == fastest
  }
}
