// Shares the folder's room between the pieces and the contents page's list of the user's names.
import ./contents
import ./document { Document }
import ./manuals { Wish }
import ./pieces { PieceId, Pieces }

// All that wants a part of `room`. That's the allowance, less the absent page and a contents page
// that lists nothing.
pub data Demands {
  room: Int,
  offered: read Pieces,
  reserved: [PieceId],  // the pins and the first pages
  candidates: Map<PieceId, F64>,
  wishes: [Wish],
  max_list_size: Int,
  home: Str,
}

// `top` is the start of the contents page, which has the list.
pub data Choice { kept: Set<PieceId>, top: Document }

spec fn Demands.are_too_large(self) -> Bool { pieces.size_with_needs(@offered, @reserved) > @room }

spec fn Demands.are_met_by(self, choice: Choice) -> Bool {
  pieces.total(@offered, choice.kept.keys()) + choice.top.body.size
      <= @room + contents.bare_top_size
    and pieces.is_complete(@offered, choice.kept)
    and every id in @reserved { choice.kept.has(id) }
}

// The list goes ahead of the pages that aren't reserved, unless that would leave no page at all.
pub fn Demands.choose(self) -> Choice {
  claim fails == @are_too_large()
  claim if succeeds { @are_met_by(result) }

  choice = @list_first()
  if choice.kept.is_empty() { @pages_first() } else { choice }
}

fn Demands.list_first(self) -> Choice {
  claim fails == @are_too_large()
  claim if succeeds { @are_met_by(result) }

  top = @top_beside(pieces.size_with_needs(@offered, @reserved))
  list_size = top.body.size - contents.bare_top_size
  Choice { kept: pieces.choose(@offered, @reserved, @candidates, @room - list_size), top }
}

fn Demands.pages_first(self) -> Choice {
  claim fails == @are_too_large()
  claim if succeeds { @are_met_by(result) }

  kept = pieces.choose(@offered, @reserved, @candidates, @room)
  top = @top_beside(pieces.size_without_needs(@offered, kept.keys()))
  Choice { kept, top }
}

// Lists as many names as fit beside pieces of this size.
fn Demands.top_beside(self, taken: Int) -> Document {
  contents.top(@wishes, min(@max_list_size, @room - taken), @home)
}
