// The first parts are the candidates, one for each importance.
fn chosen(parts: [Part], importance: [F64], room: Int, pins: [Size] = []) -> List<Size> {
  candidates =
    List.filled_by(importance.size, at => Candidate { part: at, importance: importance[at] })
  choose(parts, pins, candidates, room).keys().sorted()
}

test "two small pages beat a large one that matters a little more than either" {
  parts = [Part { size: 100 }, Part { size: 50 }, Part { size: 50 }]
  expect chosen(parts, [3.0, 2.0, 2.0], 100) == [1, 2]
}

test "a tiny page doesn't shut out the page that matters most" {
  expect chosen([Part { size: 100 }, Part { size: 1 }], [50.0, 1.0], 100) == [0]
}

test "a shared picture is paid for once, and makes its other pages a bargain" {
  parts = [
    Part { size: 10, needs: [3] },
    Part { size: 10, needs: [3] },
    Part { size: 10 },
    Part { size: 80 },
  ]
  expect chosen(parts, [90.0, 2.0, 1.0], 100) == [0, 1, 3]
  expect chosen(parts, [90.0, 2.0, 1.0], 99) == [0, 3]
  expect chosen(parts, [90.0, 2.0, 1.0], 89) == [2]
}

test "a pin beats any importance, and is refused only if the pins alone are too large" {
  parts = [Part { size: 10 }, Part { size: 60, needs: [2] }, Part { size: 40, needs: [1] }]
  expect chosen(parts, [1000.0, 0.0], 100, pins: [1, 1]) == [1, 2]
  expect chosen(parts, [1000.0, 0.0], 99, pins: [1]) fails PinsTooLarge { size: 100 }
}

test "a tie goes to the earlier page, and spare room to pages of no importance" {
  parts = [Part { size: 10 }, Part { size: 10 }, Part { size: 5 }]
  expect chosen(parts, [1.0, 1.0, 0.0], 15) == [0, 2]
  expect chosen([], [], 0).is_empty()
}

type Sample { size: u8, importance: u8, needs: List<u8> }

// A slow way to find what parts need, which shares nothing with `bundle`.
fn with_needs(parts: [Part], roots: [Size]) -> List<Size> {
  var all = List<Size>()
  for root in roots { all.push_unique(root) }
  for _ in parts {
    for need in all.flat_map(part => copy parts[part].needs) { all.push_unique(need) }
  }

  all.sorted()
}

test "a plan fits, has just what its pages need, and leaves out no page that would fit" (
  samples: List<Sample>,
  room: u16,
) {
  parts = samples.map(sample => Part {
    size: sample.size,
    needs: sample.needs.first_items(2).map(need => Size(Int(need) % samples.size)),
  })

  pages = samples.size.ceil_div(2)
  kept = chosen(parts, samples[..pages].map(sample => F64(sample.importance)), room)
  expect kept.sum(part => Int(parts[part].size)) <= room
  expect kept == with_needs(parts, kept.filter(part => part < pages))
  for page in 0..pages {
    expect kept.has(page)
      or with_needs(parts, kept + [page]).sum(part => Int(parts[part].size)) > room
  }
}
