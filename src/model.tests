// Works out what the folder has to hold after a day on a small site, when there's room to spare.
// It's written from the rules in NOTES.md, and shares nothing with the program.

// Both pages are named. A file may use those below it, so one page may be the other's frame.
pub table File | path: Str | opening: Str                  | closing: Str {
  a            | "a.html"  | ""                            | ""
  b            | "b.html"  | "<iframe src="                | "></iframe>"
  outer        | "o.css"   | "<link rel=stylesheet href="  | ">"
  inner        | "i.css"   | "<link rel=stylesheet href="  | ">"
  picture      | "p.png"   | "<img src="                   | ">"
  font         | "f.woff"  | "<style>@font-face\{src:url(" | ")}</style>"
}

pub table Fault | status: Int {
  not_found     | 404
  gone          | 410
  forbidden     | 403
  broken        | 500
  bad_gateway   | 502
  unavailable   | 503
  too_slow      | 504
}

// `uses` says which files each page and style sheet needs.
pub data Edition { uses: [[Bool; 6]; 4] }

pub data Version { file: File, needs: List<File> }

pub fn Edition.version_of(self, file: File) -> Version {
  row = @uses.get(Int(file)) else return Version { file, needs: [] }
  Version { file, needs: File.all.filter(other => Int(other) > Int(file) and row[Int(other)]) }
}

// This is in one version of one file, and in no other.
pub fn Version.mark(self) -> Text { "[{@file.name} {@needs.map(need => need.name).join(" ")}]" }

pub fn Version.source(self) -> Text {
  @mark()
    + @needs
      .map(need => if @file is :a | :b {
        "{need.opening}/{need.path}{need.closing}"
      } else {
        "x\{y:url(/{need.path})}"
      })
      .join("")
}

pub data Day { edition: Edition, faults: Map<File, Fault>, skipped: Set<File>, yesterday: Folder }

// `missing` has the files that are reported as missing on the server too.
pub data Folder { versions: Map<File, Version> = Map(), missing: Set<File> = Set() }

pub fn Day.folder(self) -> Folder {
  var folder = Folder {}
  for page in [File.a, File.b] {
    if @can_show(page) { @keep(page, edit folder) }
  }

  folder
}

// Returns the files that are reported as not to be had.
pub fn Day.unobtained(self) -> List<File> {
  @asked_for().filter(
    file => @faults.get(file) is some(:bad_gateway | :unavailable | :too_slow)
      and not @yesterday.versions.has(file)
      and not @stays_dead(file)
  )
}

// Returns the files that are reported as taken from yesterday.
pub fn Day.unchecked(self) -> List<File> {
  @asked_for().filter(file => @version_of(file) != @served(file) or @stays_dead(file))
}

fn Day.asked_for(self) -> List<File> {
  var asked = Set.of([File.a, File.b])
  for file in File.all {
    if not asked.has(file) { continue }
    if @served(file) is some(version) { asked.extend(version.needs) }
    if @version_of(file) is some(version) { asked.extend(version.needs) }
  }

  asked.difference(@skipped).keys()
}

fn Day.is_dead(self, file: File) -> Bool {
  not @skipped.has(file) and (@faults.get(file) is some(:not_found | :gone) or @stays_dead(file))
}

fn Day.stays_dead(self, file: File) -> Bool {
  @yesterday.missing.has(file)
    and @faults.get(file) is some(fault)
    and fault is not :not_found | :gone
    and @is_needed(file)
}

// The page b may be asked for just because it's named.
fn Day.is_needed(self, file: File) -> Bool {
  file is not :b
    or (@served(:a)?.needs.has(:b) else false)
    or (@version_of(:a)?.needs.has(:b) else false)
}

fn Day.served(self, file: File) -> Version? {
  if @faults.has(file) or @skipped.has(file) { none } else { @edition.version_of(file) }
}

fn Day.version_of(self, file: File) -> Version? {
  if @is_dead(file) or @skipped.has(file) { return none }
  today = @served(file)
  if today is some(version) and not @needs_a_bad_file(version) {
    today
  } else {
    @yesterday.versions.get(file) else today
  }
}

// A skipped need rules a page out, but it's no reason for yesterday's version to stand in.
fn Day.needs_a_bad_file(self, version: Version) -> Bool {
  version.needs.any(need => {
    if @is_dead(need) or @skipped.has(need) { return false }
    chosen = @version_of(need) else return true
    @needs_a_bad_file(chosen)
  })
}

fn Day.can_show(self, file: File) -> Bool {
  @version_of(file) is some(chosen) and chosen.needs.all(need => @is_dead(need) or @can_show(need))
}

fn Day.keep(self, file: File, edit folder: Folder) {
  chosen = @version_of(file) else return folder.missing.extend([file])
  for need in chosen.needs { @keep(need, edit folder) }
  folder.versions[file] = chosen
}
