fn two_peers_ahead() -> Ahead<Text, Text> {
  var ahead = Ahead<Text, Text>.new()
  ahead.add("ann", "a", 2)
  ahead.add("bob", "a", 3)
  ahead
}

test "a peer is dropped as soon as its version arrives" {
  var ahead = two_peers_ahead()
  expect ahead.catch_up("a", 2).size == 2 and ahead.versions["a"].keys() == ["bob"]
  _ = ahead.catch_up("a", each(3, 4))
  expect ahead.versions.is_empty()
}

test "nothing is kept about a subject once its peers are forgotten" {
  var ahead = two_peers_ahead()
  for peer in ["ann", "bob"] { ahead.forget_peer(peer) }
  expect ahead.versions.is_empty()
}
