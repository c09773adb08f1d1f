// tunnel (--index URL)... --allowance SIZE --out FOLDER [--pin PAGE]... [--within PATH]...
//   [--skip PATH]... [--allow ORIGINS] NAMES
import cli
import client
import error
import io
import printf
import settings
import system
import ./addresses
import ./answers { Unreachable }
import ./budget
import ./confirm
import ./crawl
import ./folder
import ./index { Index }
import ./index_reader
import ./manuals { Manual }
import ./pack { Order }
import ./remote { Remote }
import ./report
import ./sign_in
import ./skips

// Packs the documentation that a project is likeliest to need into a folder, for reading offline.
data Options {
  // the names that the project uses, one on each line, or - for standard input
  names: cli.FileOrDash,
  index: Indexes,   // the address of a manual's index, once for each manual
  allowance: Text,  // the most that the folder may hold, such as 50MB or 1GiB
  out: cli.File,    // the folder to create or refresh
  pin: List<Text>,  // a name or an address whose page has to be kept
  // follow links only to addresses that start with this, given once or for each --index
  within: List<Text>,
  skip: List<Text>,     // never ask for or pack an address that starts with this
  allow: cli.Setting?,  // other servers that pictures and styles may come from, with commas between
}

type Indexes = List<cli.Setting> where it.size > 0

Options is cli.Cli {
  names as "NAMES",
  index as "--index URL",
  allowance as "--allowance SIZE",
  out as "--out FOLDER",
  pin as "--pin PAGE",
  within as "--within PATH",
  skip as "--skip PATH",
  allow as "--allow ORIGINS"
}

claim never uses files except [files.read, io.make_folders, folder.replace_with]

type Failure = usage(Text) | refused(Text)

// A page can be larger than the allowance, and yet fit once its scripts are gone.
const min_download_limit = 16 << 20

const wrong_index = "--index must be an http or https address"
const wrong_skip = "--skip must be a path, such as /src/, or an http or https address"

fn run(options: Options) {
  // A lost connection stops the run before the folder is touched.
  claim before folder.replace_with(_, _) {
    crawl.explore returned _
      and index_reader.read never failed
      and sign_in.refuse_by_landmarks returned _
      and sign_in.refuse_index_for_pages never failed
      and sign_in.refuse_lost_landmarks never failed
      and confirm.refuse_changed_indexes returned _
      and confirm.refuse_changed_files returned _
      and sign_in.refuse_unfamiliar returned _
  }

  // Nor is it touched if the second read of an index found something else.
  claim before folder.replace_with(_, _) {
    Index.agrees_with.calls.size == options.index.size
      and every Index.agrees_with returned agrees { agrees }
  }

  // Every index is read between a file's first answer and its second.
  claim before confirm.refuse_changed_files(_, _, _, _) {
    index_reader.read.calls.size == 2 * options.index.size
  }

  claim before crawl.explore(_, _, _, _, _) { index_reader.read.calls.size == options.index.size }

  // Apart from the indexes, every file is fetched under the skips, and none of theirs is packed.
  claim never uses Http except [Remote.fetch, index_reader.read, Remote.fetch_index_page]
  claim before Remote.fetch(fetcher, _, _, _) {
    last skips.resolve(options.skip, _) returned some(skipped) and fetcher.skips == skipped
  }

  claim before folder.replace_with(_, packed) {
    last skips.resolve(options.skip, _) returned some(skipped)
      and every address, _ in packed.names { not skipped.covers(address) }
  }

  job = check_options(options)
  folder.prepare(options.out.path())

  // Find out what's wanted.
  (shelf, server) = open_manuals(job, options)
  order = place_order(shelf, job, options.pin, server.home)
  asked = manuals.asked(shelf, order.wishes, options.pin)

  // Fetch it.
  yesterday = folder.read(options.out.path(), server.home)
  pasts = sign_in.pasts(server, yesterday.outcomes, shelf)
  scopes = shelf.map(manual => copy manual.scope)
  (found, tally) = crawl.explore(server, order, scopes, budget.limit_for(job.allowance), yesterday)

  // Make sure that it's the documentation, and not a sign-in page's answers or an outage's.
  sign_in.refuse_by_landmarks(server, pasts, tally, asked)
  confirm.refuse_changed_indexes(server, job.indexes, shelf, asked)
  confirm.refuse_changed_files(server, found, tally, order.seeds().keys())
  sign_in.refuse_unfamiliar(pasts, tally, asked)

  // Pack it, and save it.
  packed = pack.assemble(found, order) catch refusal {
    fail Failure.refused(report.refusal(refusal, order, found))
  }

  folder.replace_with(options.out.path(), packed)
  for line in report.lines(order, found, tally, packed) {
    Console.print(printf.replace_control_chars(line))
  }
}

// What the options say, once they're parsed. `indexes` are the addresses that were given, `allowed`
// has every origin that may be called, and `names` is the text of NAMES.
type Job { allowance: Size, indexes: List<Text>, allowed: List<Url>, names: Text }

// Refuses all that can be seen to be wrong before any request, and reads the names.
fn check_options(options: Options) -> Job {
  claim if succeeds { result.indexes.size == options.index.size }

  allowance = parse_allowance(options.allowance)
    else fail Failure.usage("--allowance must be a size, such as 50MB")
  if options.within.size > 1 and options.within.size != options.index.size {
    fail Failure.usage("--within must be given once, or once for each --index")
  }

  var allowed = List<Url>(), indexes = List<Text>()
  for option in options.index {
    url = settings.parse_url(option.setting()) else fail Failure.usage(wrong_index)
    indexes.push(addresses.resolve(url, "")?.address else fail Failure.usage(wrong_index))
    allowed.push(url.origin())
  }

  // This is only a trial. The skips that count are resolved once the indexes have been read.
  if skips.resolve(options.skip, indexes) is none { fail Failure.usage(wrong_skip) }

  names = io.reader_or_stdin(options.names.path()).read_all().into_text()
    else fail Failure.usage("the names aren't UTF-8 text")

  if options.allow is some(others) {
    allowed.append(
      settings.parse_origins(others.setting())
        else fail Failure.usage("--allow must list origins, such as https://cdn.example")
    )
  }

  Job { allowance, indexes, allowed, names }
}

fn parse_allowance(text: Str) -> Size? { Size.of(try settings.SizeBase.decimal.parse_size(text)) }

// Reads the indexes, and returns their manuals and a way to fetch from them. A manual is wherever
// its index's redirects ended, so the home server and the skips are only known afterward.
fn open_manuals(job: Job, options: Options) -> (List<Manual>, Remote) {
  var server = Remote {
    allowed: job.allowed,
    home: addresses.origin(job.indexes[0]),
    max_download: max(job.allowance, min_download_limit),
  }

  shelf = read_manuals(server, job.indexes, options.within)
  server.home = addresses.origin(shelf[0].index.address)
  server.skips = skips.resolve(options.skip, shelf.map(manual => copy manual.index.address))
    else fail Failure.usage(wrong_skip)
  (shelf, server)
}

// `within` has a path for each of the `given` indexes, or one for all, or none.
fn read_manuals(server: Remote, given: [Text], within: [Text]) -> List<Manual> {
  var shelf = List<Manual>()
  for at, address in given {
    entries = index_reader.read(server, address)
    path = within.get(at) else within.first() else "/"
    scope = addresses.resolve(entries.address, path)?.address
      else fail Failure.usage("--within must be a path, such as /3/library/")
    manuals.add(edit shelf, Manual { index: entries, given: [address], scope })
  }

  shelf
}

// Looks up the names and the pins, and fails if that leaves nothing to pack.
fn place_order(shelf: [Manual], job: Job, pinned: [Text], home: Str) -> Order {
  pins = pinned.flat_map(pin => find_pin(shelf, pin))
  wishes = manuals.wishes(shelf, job.names)
  if pins.is_empty() and wishes.all(wish => wish.targets.is_empty()) {
    fail Failure.refused("none of the names is in the index")
  }

  sections = manuals.sections(shelf, wishes)
  Order { wishes, pins, allowance: job.allowance, home, sections }
}

// A pin is a name in any index, or else an address relative to the first index's.
fn find_pin(shelf: [Manual], pin: Str) -> List<Text> {
  named = manuals.look_up_whole(shelf, pin)
  if not named.is_empty() { return named.map(target => copy target.address) }
  target = addresses.resolve(shelf[0].index.address, pin)
    else fail Failure.refused("the pin {pin} is neither a name in the index nor an address")
  [target.address]
}

fn stop(exit_code: u8, message: Str) -> u8 {
  io.report(exit_code, "tunnel: {system.unquoted_line(message)}")
}

fn main() -> u8 {
  options = cli.read<Options>("tunnel") catch e { return cli.report(e) }
  with Http = client.new_pool(quiet: true) {
    run(options) catch failure {
      return match failure {
        Failure(:refused(message)) => stop(1, "{message}. The folder is unchanged.")
        Failure(:usage(message)) => stop(2, message)
        Unreachable(e) => stop(3, "can't get {e.address}: {e.reason}. The folder is unchanged.")
        folder.Stranger(e) =>
          stop(4, "won't replace the folder, since {e.name} in it isn't a packed file")
        io.Error(e) => stop(4, "{e}")
        error.Error(e) => stop(4, "can't save the folder: {e.operator_message()}")
      }
    }
  }

  0
}
