// TOKENS=host:TOKEN,shop:TOKEN cart-pricing --listen HOST:PORT [--data DIR]
//
// Prices the carts of a live shopping show, over a line-based protocol that README.md describes.
import cli
import net
import system
import tasks
import server/config
import server/listener
import server/saved_state
import ./access
import ./memory
import ./places { Places }
import ./session { Session }
import ./state { State, database }
import ./talk

// Only a connection that has signed in as the host changes the coupons, show codes or offers.
claim before State.issue(_, _, _, _) inside talk.handle_connection { talk.sign_in returned :host }
claim before State.announce(_, _, _) inside talk.handle_connection { talk.sign_in returned :host }
claim before State.withdraw(_, _) inside talk.handle_connection { talk.sign_in returned :host }
claim before State.publish(_, _) inside talk.handle_connection { talk.sign_in returned :host }

claim before State.set_limit(_, _, _, _) inside talk.handle_connection {
  talk.sign_in returned :host
}

// These are the only ways to an order, a place or a refund, so their claims cover them all.
claim never uses State.place_order except [Session.commit]
claim never uses State.keep_places except [Session.quote]
claim never uses Places.keep except [State.keep_places]
claim never uses State.refund except [Session.refund]

// So no change can take its connection down with it.
claim never uses saved_state.Database.change except [memory.save]

data Options is cli.Cli {
  listen: net.Address,  // where clients connect
  data: cli.File?,      // the folder for offers, coupons and orders (data by default)
}

fn serve(address: net.Address, tokens: config.Tokens) {
  has_listened = listener.serve(
    address.host,
    address.port,
    talk.options,
    port => Console.line("listening on {address.line_with_port(port)}"),
    connection => talk.handle_connection(edit connection, tokens),
    talk.send_goodbye,
  )
  if not has_listened { tasks.quit(1) }
}

// The exit code is 2 for a bad setting, 3 if the data is in use, 4 if it's damaged, and 1 for any
// other failure.
fn main() {
  system.private_file_modes()  // so that this machine's other users can't read what it saves
  options = cli.read<Options>("cart-pricing")
  tokens = access.read_tokens()
  data: Path = options.data?.path() else "data"
  with saved_state.Store = database.open_in(data) {
    with memory.SetAside = memory.needed_for_saved_orders() {
      database.upkeep().run(() => serve(options.listen, tokens))
    }
  }
}
