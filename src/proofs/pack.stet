// What each stage of `assemble` tells the next.
part of pack

spec fn is_fetched(found: Site, item: Item) -> Bool {
  found.outcomes.get(item.address) is some(:file(version))
    and identical(version.document, item.version.document)
    and item.version.document.is_named(item.address, item.file)
}

// Whether `stored` was fetched from an address that gives it this name.
spec fn is_source(found: Site, name: Str, stored: Document) -> Bool {
  any address, outcome in found.outcomes {
    outcome is :file(version)
      and identical(version.document, stored)
      and stored.is_named(address, name)
  }
}

spec fn is_file_piece(found: Site, name: Str, piece: Piece) -> Bool {
  piece.document is some(stored) and is_source(found, name, stored) and every slot in stored.slots {
    can_do_without(found, slot) or piece.needs.has(PieceId.entry(found.locate(slot.address)))
  }
}

spec fn are_pieces_for(found: Site, items: [Item], offered: Pieces) -> Bool {
  every id, piece in offered {
    match id {
      :entry(address) => any item in items {
        item.address == address and piece.needs.has(PieceId.file(item.file))
      }
      :file(name) => is_file_piece(found, name, piece)
      :redirect(_) | :page(_) | :row(_) | :heading(_) => true
    }
  }
}

// Whether a file's piece can be rendered, since each of its live needs has a name.
spec fn is_ready(found: Site, names: Map<Text, FileName>, name: Str, piece: Piece) -> Bool {
  piece.document is some(stored) and is_source(found, name, stored) and every slot in stored.slots {
    can_do_without(found, slot) or names.has(found.locate(slot.address))
  }
}

spec fn are_ready(
  found: Site,
  names: Map<Text, FileName>,
  offered: Pieces,
  kept: [PieceId],
) -> Bool {
  every id in kept {
    offered.has(id)
      and if id is :file(name) { is_ready(found, names, name, offered[id]) } else { true }
  }
}

proof fn entry_brings_its_file(
  found: Site,
  items: [Item],
  offered: Pieces,
  kept: Set<PieceId>,
  address: Text,
  name: Text,
) {
  require every item in items { is_fetched(found, item) }
  require are_pieces_for(found, items, offered), pieces.is_complete(offered, kept)
  require kept.has(PieceId.entry(address)), is_named(found, address, name)
  claim kept.has(PieceId.file(name))
}

proof fn kept_files_are_ready(
  found: Site,
  items: [Item],
  offered: Pieces,
  kept: Set<PieceId>,
  names: Map<Text, FileName>,
) {
  require are_pieces_for(found, items, offered), pieces.is_complete(offered, kept)
  require every item in items {
    if kept.has(PieceId.entry(item.address)) { names.has(item.address) }
  }

  claim are_ready(found, names, offered, kept.keys())

  prove every id in kept.keys() { kept.has(id) }
  prove every address: Text {
    if kept.has(PieceId.entry(address)) { names.has(address) }
  }
}
