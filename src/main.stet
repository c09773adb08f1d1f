// tunnel --index URL --allowance SIZE --out FOLDER [--pin PAGE]... NAMES
import cli
import client
import error
import io
import printf
import settings
import system
import ./addresses
import ./budget
import ./confirm
import ./crawl
import ./folder
import ./index { Index }
import ./pack { Order }
import ./remote { Remote }
import ./report

// Packs the documentation that a project is likeliest to need into a folder, for reading offline.
data Options {
  // the names that the project uses, one on each line, or - for standard input
  names: cli.FileOrDash,
  index: cli.Setting,   // the address of the documentation's index
  allowance: Text,      // the most that the folder may hold, such as 50MB or 1GiB
  out: cli.File,        // the folder to create or refresh
  pin: List<Text>,      // a name or an address whose page has to be kept
  within: Text = "/",   // follow links only to addresses that start with this
  allow: cli.Setting?,  // other servers that pictures and styles may come from, with commas between
}

Options is cli.Cli {
  names as "NAMES",
  index as "--index URL",
  allowance as "--allowance SIZE",
  out as "--out FOLDER",
  pin as "--pin PAGE",
  within as "--within PATH",
  allow as "--allow ORIGINS"
}

claim never uses files except [files.read, io.make_folders, folder.replace_with]

type Failure = usage(Text) | refused(Text)

// A page can be larger than the allowance, and yet fit once its scripts are gone.
const min_download_limit = 16 << 20

fn run(options: Options) {
  // A lost connection stops the run before the folder is touched.
  claim before folder.replace_with(_, _) {
    crawl.explore returned _
      and Remote.read_index never failed
      and confirm.same_site returned _
      and confirm.changes returned _
  }

  // Nor is it touched if the second read of the index found something else.
  claim before folder.replace_with(_, _) { last Index.agrees_with returned true }

  // The index is read between a file's first answer and its second.
  claim before confirm.changes(_, _, _, _) { Remote.read_index.calls.size == 2 }
  claim before crawl.explore(_, _, _, _, _) { Remote.read_index.calls.size == 1 }

  allowance = parse_allowance(options.allowance)
    else fail Failure.usage("--allowance must be a size, such as 50MB")
  index_url = settings.parse_url(options.index.setting())
    else fail Failure.usage("--index must be an http or https address")
  index_address = addresses.resolve(index_url, "")?.address
    else fail Failure.usage("--index must be an http or https address")
  names = io.reader_or_stdin(options.names.path()).read_all().into_text()
    else fail Failure.usage("the names aren't UTF-8 text")

  var allowed: List<Url> = [index_url.origin()]
  if options.allow is some(others) {
    allowed.append(
      settings.parse_origins(others.setting())
        else fail Failure.usage("--allow must list origins, such as https://cdn.example")
    )
  }

  max_download = max(allowance, min_download_limit)
  var server = Remote { allowed, home: addresses.origin(index_address), max_download }
  folder.prepare(options.out.path())
  entries = server.read_index(index_address)

  // The documentation is wherever the index's redirects ended.
  home = addresses.origin(entries.address)
  server.home = home
  scope = addresses.resolve(entries.address, options.within)?.address
    else fail Failure.usage("--within must be a path, such as /3/library/")
  pins = options.pin.flat_map(pin => find_pin(entries, pin))
  order = Order { wishes: entries.wishes(names), pins, allowance, home }
  seeds = order.seeds()
  if seeds.is_empty() { fail Failure.refused("none of the names is in the index") }

  yesterday = folder.read(options.out.path(), home)
  landmarks = confirm.landmarks(yesterday.outcomes, entries.address)
  (found, tally) = crawl.explore(server, order, scope, budget.limit_for(allowance), yesterday)
  confirm.same_site(server, entries.address, landmarks, tally)

  // If a sign-in page or an outage took over halfway, what was fetched isn't the documentation.
  owners = order.wishes.filter_map(wish => copy try entries.owner_of(wish.name))
  asked = order.wishes.map(wish => copy wish.name) + owners + options.pin
  if not server.read_index(index_address).agrees_with(entries, asked) {
    fail remote.Unreachable { address: index_address, reason: "it changed during the run" }
  }

  confirm.changes(server, found, tally, seeds.keys())

  // A sign-in page may also have one title at the index's address, and another at a pinned one.
  is_index_familiar = order.wishes.any(wish => not wish.targets.is_empty())
    or options.pin.any(pin => not entries.look_up_whole(pin).is_empty())
  if not is_index_familiar and tally.has_everything_changed() {
    reason = "it has none of the names, and no file is like yesterday's"
    fail remote.Unreachable { address: index_address, reason }
  }

  packed = pack.assemble(found, order) catch refusal {
    fail Failure.refused(report.refusal(refusal, order, found))
  }

  folder.replace_with(options.out.path(), packed)
  for line in report.lines(order, found, tally, packed) {
    Console.print(printf.replace_control_chars(line))
  }
}

fn parse_allowance(text: Str) -> Size? { Size.of(try settings.SizeBase.decimal.parse_size(text)) }

// A pin is a name in the index, or else an address relative to the index's.
fn find_pin(entries: Index, pin: Str) -> List<Text> {
  named = entries.look_up_whole(pin)
  if not named.is_empty() { return named.map(target => copy target.address) }
  target = addresses.resolve(entries.address, pin)
    else fail Failure.refused("the pin {pin} is neither a name in the index nor an address")
  [target.address]
}

fn stop(exit_code: u8, message: Str) -> u8 {
  io.report(exit_code, "tunnel: {system.unquoted_line(message)}")
}

fn main() -> u8 {
  options = cli.read<Options>("tunnel") catch e { return cli.report(e) }
  with Http = client.new_pool(quiet: true) {
    run(options) catch failure {
      return match failure {
        Failure(:refused(message)) => stop(1, "{message}. The folder is unchanged.")
        Failure(:usage(message)) => stop(2, message)
        remote.Unreachable(e) =>
          stop(3, "can't get {e.address}: {e.reason}. The folder is unchanged.")
        folder.Stranger(e) =>
          stop(4, "won't replace the folder, since {e.name} in it isn't a packed file")
        io.Error(e) => stop(4, "{e}")
        error.Error(e) => stop(4, "can't save the folder: {e.operator_message()}")
      }
    }
  }

  0
}
