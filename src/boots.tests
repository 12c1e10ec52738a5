type Few = Int where 0 <= it < 6

test "each simulation remembers the order of its latest boots" (arrivals: List<(Bool, Few)>) {
  var order = BootOrder(), kept = [List<Few>(), List<Few>()]
  for (is_other, boot) in arrivals {
    id = Int(is_other)
    order.record("{id}", "a", "{boot}", limit: 3)
    if not kept[id].has(boot) { kept[id] = kept[id].last_items(2) + [boot] }
  }

  expect order.arrivals.size() == kept[0].size + kept[1].size
  order.forget("1")
  expect order.arrivals.size() == kept[0].size
  for a in 0..6 {
    for b in 0..6 {
      is_before = kept[0].find(b) is some(at) and kept[0][..at].has(a)
      expect order.is_before("0", "a", "{a}", "{b}") == is_before
    }
  }
}

test "different nodes may use the same boots, in any order" {
  var order = BootOrder()
  for (name, boot) in [("a", "1"), ("a", "2"), ("b", "2"), ("b", "1")] {
    order.record("s", name, boot)
  }

  expect order.is_before("s", "a", "1", "2") and order.is_before("s", "b", "2", "1")
}
