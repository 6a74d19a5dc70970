fn news(subject: Str, version: u64, size: Size = 10) -> News<Text> {
  News { subject, version, payload: List.filled(size, u8.wrap(version)) }
}

test "only newer news is queued" {
  var rumors = Rumors<Text>.new(Settings { allowed_sends: 3 })
  expect rumors.queue(news("a", 5)) == :newer
  expect rumors.queue(news("a", 5), allowed_sends: 9) == :same
  expect rumors.queue(news("a", 4), allowed_sends: 9) == :older
  expect rumors.version("a") == 5 and rumors.sends_left("a") == 3

  expect rumors.queue(news("a", 6), allowed_sends: 9) == :newer
  expect rumors.version("a") == 6 and rumors.sends_left("a") == 9
  expect rumors.waiting_count() == 1
}

test "each subject has its own versions, over the whole range" {
  var rumors = Rumors<Text>.new(Settings {})
  expect rumors.queue(news("a", u64.max_value())) == :newer
  expect rumors.queue(news("b", 0)) == :newer
  expect rumors.queue(news("a", 0)) == :older
  expect rumors.waiting_count() == 2
}

test "a forgotten subject starts from nothing" {
  var rumors = Rumors<Text>.new(Settings {})
  _ = rumors.queue(news("a", 5))
  rumors.forget("a")
  expect rumors.version("a") is none and rumors.sends_left("a") == 0
  expect rumors.queue(news("a", 1)) == :newer
}
