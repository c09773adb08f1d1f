// The parts of the manuals that the user never wants.
import ./addresses

pub data Skips { starts: List<Text> = [] }

// Every path is relative to each of the `indexes`. Returns none if one is blank, or doesn't lead to
// an http or https address.
pub fn resolve(paths: [Text], indexes: [Text]) -> Skips? {
  claim if result is some(skips) {
    every path in paths { is_listed(path, indexes, skips.starts) }
  }

  var starts = List<Text>()
  for path in paths {
    if path.is_blank() { return none }
    for index in indexes { starts.push(try addresses.resolve(index, path)?.address) }
  }

  Skips { starts }
}

spec fn is_listed(path: Str, indexes: [Text], starts: [Text]) -> Bool {
  every index in indexes {
    addresses.resolve(index, path) is some(start) and starts.has(start.address)
  }
}

pub fn Skips.covers(self, address: Str) -> Bool {
  claim result == any start in @starts { address.starts_with(start) }

  @starts.any(start => address.starts_with(start))
}
