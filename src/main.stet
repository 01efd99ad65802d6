import cli
import io
import net
import semaphore { Semaphore }
import settings
import tasks
import server/config
import server/listener
import ./bloom { Filter }
import ./broker { Shared }
import ./ending
import ./listing { SearchingTurn }
import ./publisher { SavingTurn }
import ./session
import ./sheet_file
import ./words

// Routes spelling rulings to editors through Bloom filters of their chapters.
type Action =
  | serve(Serve)  // run the broker
  | fingerprint   // print the filter of the text on standard input

Action is cli.Cli

data Serve {
  listen: net.Address,  // where editors and publishers connect
}

fn main() {
  match cli.read<Action>("rulings") {
    :serve(options) => serve(options.listen)
    :fingerprint => print_filter()
  }
}

fn serve(address: net.Address, options: listener.Options = session.options) {
  publishers = config.tokens_from_env("PUBLISHERS")
  (file, sheet) = sheet_file.open(settings.path("DATA") else "data") catch e {
    Log.line("can't use the sheet's folder, which DATA names: {e}")
    tasks.quit(1)
  }

  with Shared = broker.new(options.effective_max_connections(), sheet),
      SavingTurn = Semaphore.new(1),
      SearchingTurn = Semaphore.new(1) {
    has_listened = listener.serve(
      address.host,
      address.port,
      options,
      port => Console.line("listening on {address.line_with_port(port)}"),
      connection => session.handle_connection(edit connection, publishers, file),
      ending.send_listeners_goodbye,
    )
    if not has_listened { tasks.quit(1) }
  }
}

// This runs on the editor's own machine, and connects to nothing.
fn print_filter() {
  claim never uses network
  claim never uses programs

  // What's printed is the filter of a usable text, and only another text is complained of.
  claim before Console.print(line) {
    any io.read_stdin(_) returned input {
      is_usable(input) and input.utf8() is some(text) and line == Filter.of_text(text).encode()
    }
  }

  claim before Log.line(_) {
    any io.read_stdin(_) returned input { not is_usable(input) }
  }

  chapters = io.read_stdin().into_text() else refuse("the text isn't in UTF-8")
  if chapters.has(0) { refuse("the text has a zero byte, so it may be in UTF-16") }
  positions = bloom.fingerprint(chapters)
  if positions.is_empty() { refuse("the text has no words") }
  Console.print(Filter.of(positions).encode())
}

fn refuse(reason: LogLine) -> never {
  Log.line(reason)
  tasks.quit(1)
}

// Any other text's filter would miss rulings with no warning.
spec fn is_usable(input: [u8]) -> Bool {
  input.utf8() is some(text) and not input.has(0) and not words.terms(text).is_empty()
}
