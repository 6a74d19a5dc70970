fn news(subject: Str, version: u64, size: Size = 10) -> News<Text> {
  News { subject, version, payload: List.filled(size, u8.wrap(version)) }
}

test "only newer news is queued" {
  var rumors = Rumors<Text, Text>.new(Settings { allowed_sends: 3 })
  expect rumors.queue(news("a", 5)) == :newer
  expect rumors.queue(news("a", 5), allowed_sends: 9) == :same
  expect rumors.queue(news("a", 4), allowed_sends: 9) == :older
  expect rumors.version("a") == 5 and rumors.sends_left("a") == 3

  expect rumors.queue(news("a", 6), allowed_sends: 9) == :newer
  expect rumors.version("a") == 6 and rumors.sends_left("a") == 9
  expect rumors.waiting_count() == 1
}

test "each subject has its own versions, over the whole range" {
  var rumors = Rumors<Text, Text>.new(Settings {})
  expect rumors.queue(news("a", u64.max_value())) == :newer
  expect rumors.queue(news("b", 0)) == :newer
  expect rumors.queue(news("a", 0)) == :older
  expect rumors.waiting_count() == 2
}

test "a forgotten subject starts from nothing" {
  var rumors = Rumors<Text, Text>.new(Settings {})
  _ = rumors.queue(news("a", 5))
  rumors.forget("a")
  expect rumors.version("a") is none and rumors.sends_left("a") == 0
  expect rumors.queue(news("a", 1)) == :newer
}

fn subjects(packet: [News<Text>]) -> Text { packet.map(each => each.subject).join(" ") }

test "an item retires after exactly its allowed sends" {
  allowed_sends = each(1, 2, 7)
  var rumors = Rumors<Text, Text>.new(Settings { allowed_sends })
  _ = rumors.queue(news("a", 1))
  for _ in 0..allowed_sends { expect rumors.pack("ann", 100) == [news("a", 1)] }
  expect rumors.pack("ann", 100) == [] and rumors.waiting_count() == 0
}

test "an echo doesn't revive retired news" {
  var rumors = Rumors<Text, Text>.new(Settings { allowed_sends: 1 })
  _ = rumors.queue(news("a", 5))
  _ = rumors.pack("ann", 100)
  expect rumors.queue(news("a", 5)) == :same and rumors.queue(news("a", 4)) == :older
  expect rumors.pack("ann", 100) == []
}

test "newer news is sent in place of older, with a fresh count" {
  var rumors = Rumors<Text, Text>.new(Settings { allowed_sends: 2 })
  _ = rumors.queue(news("a", 1))
  _ = rumors.pack("ann", 100)
  _ = rumors.queue(news("a", 2))
  _ = rumors.queue(news("a", 2, size: 3))
  _ = rumors.queue(news("a", 1))
  for _ in 0..2 { expect rumors.pack("ann", 100) == [news("a", 2)] }
  expect rumors.pack("ann", 100) == []
}

test "the least sent go first, and among equals the oldest" {
  var rumors = Rumors<Text, Text>.new(Settings {})
  for subject in ["c", "a", "b"] { _ = rumors.queue(news(subject, 1)) }
  expect subjects(rumors.pack("ann", 20)) == "c a"
  expect subjects(rumors.pack("ann", 20)) == "b c"
  _ = rumors.queue(news("d", 1))
  expect subjects(rumors.pack("ann", 40)) == "d a b c"
}

test "smaller items fill the gap that a larger one can't" {
  var rumors = Rumors<Text, Text>.new(Settings {})
  _ = rumors.queue(news("tiny", 1, size: 1))
  _ = rumors.pack("ann", 1)
  for size in [4, 50, 7, 6] { _ = rumors.queue(news("{size}", 1, size)) }
  expect subjects(rumors.pack("ann", 12)) == "7 4 tiny"
  expect rumors.sends_left("50") == 8 and rumors.sends_left("6") == 8
}

test "each item's overhead counts against the room" {
  var rumors = Rumors<Text, Text>.new(Settings { item_overhead: 2 })
  for subject in ["a", "b"] { _ = rumors.queue(news(subject, 1)) }
  expect rumors.pack("ann", 11).size == 0
  expect rumors.pack("ann", 23).size == 1
  expect rumors.pack("ann", 24).size == 2
}

test "an empty payload fits in a full packet, but not in one that's over its limit" {
  var rumors = Rumors<Text, Text>.new(Settings {})
  _ = rumors.queue(news("a", 1, size: 0))
  expect rumors.pack("ann", each(-1, Int.min_value())) == []
  expect subjects(rumors.pack("ann", each(0, Int.max_value()))) == "a"
}

test "news from a peer is passed on to the others, and not back" {
  var rumors = Rumors<Text, Text>.new(Settings {})
  expect rumors.hear("ann", news("a", 1)) == :newer
  expect rumors.pack("ann", 100) == [] and rumors.sends_left("a") == 8
  expect rumors.pack("bob", 100) == [news("a", 1)]
}

test "a peer with older news is still sent the newer" {
  var rumors = Rumors<Text, Text>.new(Settings { quiet_after: 2 })
  _ = rumors.hear("ann", news("a", 1))
  _ = rumors.queue(news("a", 2))
  for peer in ["ann", "bob"] { expect rumors.hear(peer, news("a", 1)) == :older }
  rumors.acknowledge("ann", "a", 1)
  expect rumors.pack("ann", 100) == [news("a", 2)]
}

test "it takes different peers to suppress an item, and it stays suppressed" {
  var rumors = Rumors<Text, Text>.new(Settings { quiet_after: 3 })
  _ = rumors.queue(news("a", 1))
  for peer in ["ann", "ann", "bob", "ann"] { expect rumors.hear(peer, news("a", 1)) == :same }
  expect rumors.sends_left("a") == 8

  for peer in ["cat", "dan"] {
    expect rumors.hear(peer, news("a", 1)) == :same
    expect rumors.pack("eve", 100) == []
  }
}

test "an acknowledgment spares that peer, and suppresses nothing" {
  var rumors = Rumors<Text, Text>.new(Settings { quiet_after: 1 })
  _ = rumors.queue(news("a", 1))
  rumors.acknowledge("ann", "a", each(1, 2))
  expect rumors.pack("ann", 100) == [] and rumors.pack("bob", 100) == [news("a", 1)]
}

test "a peer that restarts is told again, but counts only once" {
  var rumors = Rumors<Text, Text>.new(Settings { quiet_after: 2 })
  _ = rumors.hear("ann", news("a", 1))
  rumors.forget_peer("ann")
  expect rumors.pack("ann", 100) == [news("a", 1)]
  _ = rumors.hear("ann", news("a", 1))
  expect rumors.sends_left("a") == 7
}

test "of two items sent equally often, the one that fewer peers have said goes first" {
  var rumors = Rumors<Text, Text>.new(Settings {})
  _ = rumors.hear("bob", news("heard", 1))
  _ = rumors.queue(news("own", 1))
  expect subjects(rumors.pack("ann", 100)) == "own heard"
}
