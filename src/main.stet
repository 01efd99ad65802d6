import cli
import net
import tasks
import server/listener
import ./broker { Shared }
import ./session

// Routes spelling rulings to editors through Bloom filters of their chapters.
type Action = serve(Serve)  // run the broker

Action is cli.Cli

data Serve {
  listen: net.Address,  // where editors and publishers connect
}

fn main() {
  match cli.read<Action>("rulings") {
    :serve(options) => serve(options.listen)
  }
}

fn serve(address: net.Address) {
  with Shared = broker.new() {
    has_listened = listener.serve(
      address.host,
      address.port,
      session.options,
      port => Console.line("listening on {address.line_with_port(port)}"),
      connection => session.handle_connection(edit connection),
      session.send_goodbye,
    )
    if not has_listened { tasks.quit(1) }
  }
}
