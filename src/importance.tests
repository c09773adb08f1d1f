test "importance halves with each link, and is split among the pages mentioned" {
  expect spread([8.0, 0.0, 0.0, 0.0, 0.0], [[1, 2], [3], [], [], [0]]) == [8.0, 2.0, 2.0, 1.0, 0.0]
}

test "shares from several pages add up" {
  expect spread([2.0, 4.0, 1.0], [[2], [2], []]) == [2.0, 4.0, 4.0]
}

test "nothing is gained by a repeated link, or by a page's link to itself" {
  expect spread([4.0, 0.0, 0.0], [[0, 1, 1, 1, 2], [], []]) == [4.0, 1.0, 1.0]
}

type Sample { own: u8, links: List<u8> }

test "whatever the cycles, a page has its own importance and its shares" (pages: List<Sample>) {
  links = pages.map(page => page.links.map(to => Size(Int(to) % pages.size)))
  result = spread(pages.map(page => F64(page.own)), links)
  for at, page in pages {
    var expected = F64(page.own)
    for source, targets in links {
      if source == at or not targets.has(at) { continue }
      expected += result[source] / 2.0 / F64(Set.of(targets).count(to => to != source))
    }

    expect (result[at] - expected).abs() < 0.0001
  }
}
