// What a server says about an address, and how two such answers compare.
import ./document { Document }

// What a conditional request says about the version that we have.
pub data Validators { etag: Text? = none, last_modified: Text? = none }

// A file as the folder stores it.
pub data Version { document: Document, validators: Validators = Validators {} }

// What's at an address. Each case for a file that wasn't had holds the reason.
pub type Outcome =
  | file(Version)
  | moved(Text)
  | gone(Text)      // 404 or 410: the server says that it doesn't have the file
  | absent(Text)    // it can't be had, for another reason that's final
  | doubtful(Text)  // this may be a passing fault, so it's no reason to give up an old version
  | failing(Text)   // it got 502, 503 or 504 at every try, which is doubtful and may be an outage
  | unwanted(Text)  // it's only linked to, and was given up once its type was known

// An outcome that was fetched today, with what only its download could show of a file.
pub data Answer {
  outcome: Outcome,
  sent_size: Size = 0,       // from before any rewriting
  may_be_cut: Bool = false,  // its downloads differed in length, and nothing showed which was whole
}

// The run can't go on.
pub data Unreachable { address: Text, reason: Text }

// Returns the addresses that have to be fetched next, to display what's here.
pub fn Outcome.leads_to(self) -> List<Text> {
  match self {
    :file(version) => version.document.needs()
    :moved(target) => [target]
    :gone(_) | :absent(_) | :doubtful(_) | :failing(_) | :unwanted(_) => []
  }
}

pub fn Outcome.size(self) -> Int {
  if self is :file(version) { version.document.body.size } else { 0 }
}

pub fn Outcome.validators(self) -> Validators {
  if self is :file(version) { version.validators } else { Validators {} }
}

// How far apart two outcomes are, from least to most. A time or a token in a page is `slight`, and
// another title or type of file is `total`.
pub type Difference = same | slight | large | total

pub fn Outcome.compare(self, other: Outcome) -> Difference {
  match (self, other) {
    (:file(a), :file(b)) => compare_documents(a.document, b.document)
    (:moved(a), :moved(b)) if a == b => :same
    (:moved(a), :moved(b)) => if a.cut('?').0 == b.cut('?').0 { :slight } else { :large }
    (:unwanted(_), :unwanted(_)) => :same
    else => if @is_unavailable() and other.is_unavailable() { :same } else { :total }
  }
}

fn Outcome.is_unavailable(self) -> Bool {
  self is :gone(_) | :absent(_) | :doubtful(_) | :failing(_)
}

fn compare_documents(a: Document, b: Document) -> Difference {
  if a == b { return :same }
  if a.extension != b.extension or a.title != b.title { return :total }
  if (a.body.size - b.body.size).abs() <= a.body.size / 10 { :slight } else { :large }
}
