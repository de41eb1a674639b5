import ./samples { plain, uneven }

test "the newest design is first, none is there twice, and an example isn't there at all" {
  var earlier = Earlier()
  for design in [plain, uneven, plain, Example.factory.design] { earlier.add(design) }
  expect earlier.designs == [plain, uneven]
  earlier.add(uneven)
  expect earlier.designs == [uneven, plain]
}
