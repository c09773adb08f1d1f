// The parts of the manuals that the user never wants.
import ./addresses

pub data Skips { starts: List<Text> = [] }

// Every path is relative to each of the `indexes`. Returns none if one is blank, or doesn't lead to
// an http or https address.
pub fn resolve(paths: [Text], indexes: [Text]) -> Skips? {
  var starts = Set<Text>()
  for path in paths {
    if path.is_blank() { return none }
    for index in indexes { starts.add(try addresses.resolve(index, path)?.address) }
  }

  Skips { starts: starts.keys() }
}

pub fn Skips.covers(self, address: Str) -> Bool { @starts.any(start => address.starts_with(start)) }
