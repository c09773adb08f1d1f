// Spreads importance from the pages that the user named to the pages that they mention.

// How much of its importance a page passes on. It keeps its own as well.
const passed_share = 0.5

// Each sweep at least halves what's still to be passed on, so this leaves under a billionth.
const sweeps = 30

// What each page gets from one that has this importance and mentions this many pages.
pub fn share(importance: F64, mentions: Int) -> F64 {
  require mentions > 0

  importance * passed_share / F64(mentions)
}

// Returns each page's importance, which is its `own` and all the shares that it gets. `links` has
// the pages that each one links to. Repeated links count once, and a link to itself not at all.
pub fn spread(own: [F64], links: [List<Size>]) -> List<F64> {
  require own.size == links.size

  mentions = List.filled_by(links.size, page => Set.of(links[page]).filter(to => to != page))
  var total = copy own, unpassed = copy own
  for _ in 0..sweeps {
    for page, mentioned in mentions {
      amount = replace(edit unpassed[page], 0.0)
      for other in mentioned {
        gift = share(amount, mentioned.size)
        total[other] += gift
        unpassed[other] += gift
      }
    }
  }

  total
}
