// The folder on disk. It's only ever replaced whole.
import file_trees
import io
import system
import ./answers { Outcome, Version }
import ./contents
import ./document
import ./manifest
import ./pack { Pack }
import ./site { Yesterday }

// The folder has a file that replacing it would destroy.
pub data Stranger { name: Text }

// Creates the folder if it's missing, and fails unless it's safe to replace.
pub fn prepare(path: Path) {
  io.make_folders(path)
  names = io.list_names(path)
  is_marked = names.has(manifest.file_name) or names.has(document.absent_name)
  listed = manifest.file_names(read_if_present(path, manifest.file_name) else [])
  for name in names {
    if name is ".DS_Store" | "Thumbs.db" and io.stat("{path}/{name}")?.kind == :file { continue }
    if not (is_marked and is_ours(name, listed)) { fail Stranger { name } }
  }
}

// Without a whole manifest to list the files, there's only the look of a name to go by.
fn is_ours(name: Str, listed: Set<Text>?) -> Bool {
  [contents.file_name, manifest.file_name, document.absent_name].has(name)
    or if listed is some(files) { files.has(name) } else { document.is_file_name(name) }
}

// Returns the folder's intact files, its redirects and its dead needs. Another run may replace the
// folder meanwhile, which does no harm, since each file is checked against the digest that was
// saved with its validators. The files come back as they'd be written for `home` today.
pub fn read(path: Path, home: Str) -> Yesterday {
  var outcomes = Map<Text, Outcome>(), absent = Set<Text>()
  listing = read_if_present(path, manifest.file_name) else return Yesterday {}
  for redirect in manifest.parse_redirects(listing) {
    outcomes[redirect.address] = :moved(redirect.moved_to)
  }

  old_home = contents.home_of(read_if_present(path, document.absent_name) else []) else home
  for entry in manifest.parse(listing) {
    if not document.is_file_name(entry.file) { continue }
    bytes = read_if_present(path, entry.file) else continue
    var restored = document.restore(entry.outline, bytes, old_home) else continue
    absent.extend(restored.absent_needs(bytes))
    if old_home != home { restored = restored.rehomed(home) }
    outcomes[entry.address] =
      :file(Version { document: restored, validators: entry.usable_validators() })
  }

  var dead = Map<Text, Text>()
  for need in absent {
    dead[need] = if outcomes.swap_remove(need) is some(:moved(end)) { end } else { need }
  }

  Yesterday { outcomes, dead }
}

fn read_if_present(path: Path, name: Str) -> List<u8>? {
  io.read("{path}/{name}") catch io.Error { reason: :missing | :invalid, .. } { none }
}

// Builds the new folder beside the old one, and then swaps them.
pub fn replace_with(path: Path, packed: Pack) {
  claim before file_trees.save_tree_with(_, _, _) { prepare returned _ }

  prepare(path)  // The user may have put a file there since the run began.
  options = system.TreeOptions {
    max_total_bytes: packed.allowance,
    max_entries: packed.files.size,
    mode: 0o666,
    replace_target: true,
  }

  file_trees.save_tree_with(path, options, (edit tree) => {
    for name, bytes in packed.files { tree.add_file(name, add => add(bytes)) }
  })
}
