// What a server says about an address, and how two such answers compare.
import ./document { Document }

// What a conditional request says about the version that we have.
pub data Validators { etag: Text? = none, last_modified: Text? = none }

// Only today's download has a `sent_size`, which is from before any rewriting. It `may_be_cut` if
// its downloads differed in length, and nothing showed which was whole.
pub data Version {
  document: Document,
  validators: Validators = Validators {},
  sent_size: Size? = none,
  may_be_cut: Bool = false,
}

// The run can't go on.
pub data Unreachable { address: Text, reason: Text }

// Each case for a file that wasn't had holds the reason.
pub type Outcome =
  | file(Version)
  | moved(Text)
  | gone(Text)      // 404 or 410
  | failing(Text)   // 502, 503 or 504
  | unwanted(Text)  // only linked to, and of a type that's never packed
  | absent(Text)

// Returns the addresses that have to be fetched next, to display what's here.
pub fn Outcome.leads_to(self) -> List<Text> {
  match self {
    :file(version) => version.document.needs()
    :moved(target) => [target]
    :gone(_) | :failing(_) | :unwanted(_) | :absent(_) => []
  }
}

pub fn Outcome.size(self) -> Int {
  if self is :file(version) { version.document.body.size } else { 0 }
}

pub fn Outcome.validators(self) -> Validators {
  if self is :file(version) { version.validators } else { Validators {} }
}

// Whether they're equal, apart from what only today's download could say of a file.
pub fn Outcome.repeats(self, was: Outcome) -> Bool {
  (:file(a), :file(b)) = (self, was) else return self == was
  a.document == b.document and a.validators == b.validators
}

// How far apart two outcomes are, from least to most. A time or a token in a page is `slight`, and
// another title or type of file is `total`.
pub type Difference = same | slight | large | total

pub fn Outcome.compare(self, other: Outcome) -> Difference {
  match (self, other) {
    (:file(a), :file(b)) => compare_documents(a.document, b.document)
    (:moved(a), :moved(b)) if a == b => :same
    (:moved(a), :moved(b)) => if a.cut('?').0 == b.cut('?').0 { :slight } else { :large }
    (:gone(_) | :failing(_) | :absent(_), :gone(_) | :failing(_) | :absent(_)) => :same
    (:unwanted(_), :unwanted(_)) => :same
    else => :total
  }
}

fn compare_documents(a: Document, b: Document) -> Difference {
  if a == b { return :same }
  if a.extension != b.extension or a.title != b.title { return :total }
  if (a.body.size - b.body.size).abs() <= a.body.size / 10 { :slight } else { :large }
}
