// Reads a manual's index from its server. Skips don't apply to it, or to its redirects.
import ./answers { Unreachable, Validators }
import ./cuts
import ./decode
import ./index { Index }
import ./remote { Remote }
import ./statuses
import ./transfer { Transfer }

const max_index_size = 256 << 20  // only so that an endless answer can't fill the memory

pub fn read(server: Remote, first_address: Str) -> Index {
  var address: Text = first_address
  for _ in 0..=remote.max_redirects {
    if not server.allows(address) {
      fail Unreachable { address: first_address, reason: "it redirects to {address}" }
    }

    sent =
      cuts.download_uncut(Transfer(server.allowed, address, Validators {}, max_index_size)).sent
    :response(response) = sent else fail Unreachable { address, reason: sent.describe() }
    if response.ok() {
      return index.parse(decode.text_of(response), address)
        else fail Unreachable { address, reason: "it isn't an index of names" }
    }

    address = statuses.redirect_target(address, response)
      else fail Unreachable { address, reason: "it was answered with status {response.status}" }
  }

  fail Unreachable { address: first_address, reason: "it redirects in a loop" }
}
