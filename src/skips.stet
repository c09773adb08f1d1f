// The parts of the manuals that the user never wants.
import ./addresses

pub data Skips { starts: List<Start> = [] }

// An address is skipped if it starts with either form. Only the `written` one can match half of an
// escape, which a query may end in.
pub data Start { written: Text, unescaped: List<u8> }

fn Start.new(address: Str) -> Start {
  Start { written: address, unescaped: addresses.unescape(address) }
}

// Every path is relative to each of the `indexes`. Returns none if one is blank, or doesn't lead to
// an http or https address.
pub fn resolve(paths: [Text], indexes: [Text]) -> Skips? {
  claim if result is some(skips) {
    every path in paths { is_listed(path, indexes, skips.starts) }
  }

  var starts = List<Start>()
  for path in paths {
    if path.is_blank() { return none }
    for index in indexes {
      starts.push(Start(try addresses.resolve(index, path)?.address))
    }
  }

  Skips { starts }
}

spec fn is_listed(path: Str, indexes: [Text], starts: [Start]) -> Bool {
  every index in indexes {
    addresses.resolve(index, path) is some(start) and starts.has(Start(start.address))
  }
}

pub fn Skips.covers(self, address: Str) -> Bool {
  claim result == any start in @starts {
    address.starts_with(start.written) or addresses.unescape(address).starts_with(start.unescaped)
  }

  if @starts.is_empty() { return false }
  unescaped = addresses.unescape(address)
  @starts.any(start => address.starts_with(start.written) or unescaped.starts_with(start.unescaped))
}
