// Compares several days of changes, faults and skips with the slow model in model.tests.
import server/scenarios { FakeResponse, Peers }
import ../model { Day, Edition, Fault, File }
import ./fake_server { Docs, was_asked }
import ./harness { files_in, has, listed, missing, tunnel, unchecked, unobtained, with_site }

with scenarios
with Peers = Docs {}

// Returns the path that answers for a file in the end.
fn end_of(file: File, moved: [Bool]) -> Text {
  if moved[Int(file)] { "v2/{file.path}" } else { file.path }
}

fn ends_of(files: [File], moved: [Bool]) -> List<Text> {
  files.map(file => end_of(file, moved)).sorted()
}

fn serve(day: Day, moved: [Bool]) {
  Peers.faults.clear()
  for file in File.all {
    Peers.files[file.path] = ">/{end_of(file, moved)}"
    Peers.files[end_of(file, moved)] = day.edition.version_of(file).source()
    if day.faults.get(file) is some(fault) {
      Peers.faults[end_of(file, moved)] = FakeResponse { status: fault.status }
    }
  }
}

// A file that has moved can be skipped at either of its addresses.
type Skip { file: File, is_at_end: Bool }

fn Skip.path(self, moved: [Bool]) -> Text {
  if @is_at_end { end_of(@file, moved) } else { @file.path }
}

fn compare_with_model(
  first: Edition,
  days: [(Edition?, [(File, Fault)?; 3])],
  moved: [Bool],
  skips: [Skip?],
) {
  with_site([], "a\nb", () => {
    var yesterday = model.Folder {}, edition = first
    for at, (new_edition, faults) in days {
      edition = new_edition else edition
      day = Day {
        edition,
        faults: Map.of_pairs(faults.filter_map(fault => fault)),
        skipped: if skips[at] is some(skip) { Set.of([skip.file]) } else { Set() },
        yesterday,
      }

      serve(day, moved)
      before = files_in()
      skipped_path = skips[at]?.path(moved)
      Peers.asked.clear()
      result = tunnel(skipped_path.map(path => "--skip {path}") else "")
      if skipped_path is some(path) { expect not was_asked("docs/{path}") }
      expected = day.folder()
      if expected.versions.is_empty() {
        expect result.exit_code == 1 and files_in() == before
        continue
      }

      expect result.exit_code == 0
      expect listed(result, missing) == ends_of(expected.missing.keys(), moved)
      expect listed(result, unobtained) == ends_of(day.unobtained(), moved)
      expect listed(result, unchecked).sorted() == ends_of(day.unchecked(), moved)
      expect files_in().size == expected.versions.size + 3
      for _, version in expected.versions {
        expect has(version.mark())
        stored = files_in().values().filter(bytes => bytes.contains(version.mark()))[0]
        for need in version.needs {
          expect stored.contains("not-in-this-pack.html?/{need.path}") == expected.missing.has(need)
        }
      }

      yesterday = expected
    }
  })
}

test "day after day, whichever files change or go bad, the folder has what the model says" (
  first: Edition,
  days: [(Edition?, [(File, Fault)?; 3]); 4],
  moved: [Bool; 6],
) {
  compare_with_model(first, days, moved, [none; 4])
}

test "day after day, whichever files are skipped too, the folder has what the model says" (
  first: Edition,
  days: [(Edition?, [(File, Fault)?; 3]); 4],
  moved: [Bool; 6],
  skips: [Skip?; 4],
) {
  compare_with_model(first, days, moved, skips)
}
