import ./samples { plain, uneven }

test "the newest design is first, none is there twice, and an example isn't there at all" {
  var earlier = Earlier()
  for design in [plain, uneven, plain, Example.factory.design] { earlier.add(design) }
  expect earlier.designs == [plain, uneven]
  earlier.add(uneven)
  expect earlier.designs == [uneven, plain]
}

test "cleared designs go back behind a newer one, and none is there twice" {
  other = Design { ..plain, hot_tank: 1 }
  var earlier = Earlier()
  for design in [plain, uneven, other] { earlier.add(design) }
  cleared = earlier.clear()
  earlier.add(uneven)
  earlier.put_back(cleared)
  expect earlier.designs == [uneven, other, plain]
}
