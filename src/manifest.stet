// The file that tells the next run what's in the folder. It has a line of JSON for each address.
import json { Json }
import ./answers { Validators, Version }
import ./document { Outline }
import ./rewrite

pub const file_name = "tunnel-manifest.jsonl"

pub data Entry {
  address: Text,
  file: Text,
  validators: Validators,
  outline: Outline,
  edition: Int = 0,
}

Entry is Json { is_saved = true }

// One step on the way to a file in the folder, or the whole way from a dead need to its end.
pub data Redirect { address: Text, moved_to: Text }

Redirect is Json { is_saved = true }

pub fn redirect_line(address: Str, moved_to: Str) -> Text {
  json.encode(Redirect { address, moved_to }) + "\n"
}

// A file that may be cut gets no validators, so the next run downloads it afresh.
pub fn line(address: Str, file: Str, version: Version, may_be_cut: Bool) -> Text {
  outline = version.document.outline()
  json.encode(Entry {
    address,
    file,
    validators: if may_be_cut { Validators {} } else { version.validators },
    outline,
    edition: rewrite.edition,
  }) + "\n"
}

// A file that another edition rewrote has to be downloaded again, but can still stand in for
// itself.
pub fn Entry.usable_validators(self) -> Validators {
  if @edition == rewrite.edition { @validators } else { Validators {} }
}

// It's only a cache, so a damaged line is passed over, and its file is downloaded again.
pub fn parse(text: [u8]) -> List<Entry> {
  text.split('\n').filter_map(each => json.try_decode<Entry>(try each.utf8()))
}

pub fn parse_redirects(text: [u8]) -> List<Redirect> {
  text.split('\n').filter_map(each => json.try_decode<Redirect>(try each.utf8()))
}

// Returns the files that it lists, or none if it's damaged.
pub fn file_names(text: [u8]) -> Set<Text>? {
  entries = parse(text)
  lines = text.split('\n').filter(each => not each.is_empty()).size
  if entries.is_empty() or entries.size + parse_redirects(text).size != lines { return none }
  Set.of(entries.map(entry => copy entry.file))
}
