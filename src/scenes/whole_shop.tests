// Drawn shows, in which every reply is compared with src/shop_model.tests.
import random
import server/scenarios { wait }
import ../main { with_server }
import ../model
import ../shop_model { Exchange, Shop }
import ./client { restart, send, send_all, sign_in }

with scenarios

// Returns each request's command, followed by the last line of its reply and then the whole of it.
//
// The model's clock moves only by the waits, which are multiples of 40 s. The requests take less
// than 20 s in all, so the two clocks agree on what has run out.
fn run_drawn_show(seed: u64, has_show_codes: Bool) -> List<Text> {
  clients: List<Text> = ["a", "b", "c"]
  var rng = random.new(seed), shop = Shop {}, endings = List<Text>()
  with_server(() => {
    for client in clients { sign_in(client) }
    send_all("host", (shop.publish(edit rng) + shop.issue_coupons(edit rng)).map(it => it[..]))
    if has_show_codes {
      send_all("host", shop.announce_codes(edit rng).map(it => it[..]))
    }

    while endings.size < 120 {
      match rng.below(60) {
        0 | 1 => send_all("host", shop.publish(edit rng).map(it => it[..]))
        2 | 3 => endings += check_replies(shop.send_back(edit rng))
        4 | 5 => endings += check_replies(shop.rush())
        6..=8 if shop.now < Moment.epoch() + 10m => {
          span = model.pick(edit rng, [40s, 80s, 280s])
          wait(span)
          shop.now += span
        }
        9 | 10 if has_show_codes => endings += check_replies(shop.watch_codes())
        11 if has_show_codes and endings.size > 60 => send_all("host", [shop.withdraw(edit rng)])
        12..=14 if has_show_codes => endings += check_replies([shop.set_limit(edit rng)])
        else => endings += check_replies([shop.shop(model.pick(edit rng, clients), edit rng)])
      }
    }

    restart()
    shop.baskets.clear()
    for it in shop.audit() { expect send("shop", it.request) == it.reply }
  })

  endings
}

fn check_replies(exchanges: [Exchange]) -> List<Text> {
  for it in exchanges { expect send(it.connection, it.request) == it.reply }
  exchanges.map(
    it => "{it.request.cut(' ').0} {it.reply.cut_last('\n').1 else it.reply}\n{it.reply}"
  )
}

test "carts that overlap get the model's replies, and leave its orders and coupons" (seed: u64) {
  _ = run_drawn_show(seed, false)
}

test "carts that share show codes get the model's replies, and leave its places" (seed: u64) {
  _ = run_drawn_show(seed, true)
}

test "the drawn shows reach each way for a commit or a return to end" {
  endings = List.filled_by(20, seed => run_drawn_show(u64(seed), false)).flat_map(it => it)
  wanted = [
    "COMMIT OK",
    "COMMIT ERR spent",
    "COMMIT ERR exists",
    "COMMIT ERR no_quote",
    "COMMIT ERR expired",
    "QUOTE ERR expired",
    "ADD ERR expired",
    "REFUND OK",
    "REFUND ERR gift",
    "ITEM ERR returned",
  ]
  expect wanted.filter(ending => endings.count(it => it.starts_with(ending)) < 3) == []
}

test "the drawn shows reach each reason why a show code isn't available, and each reply to LIMIT" {
  endings = List.filled_by(40, seed => run_drawn_show(u64(seed), true)).flat_map(it => it)
  reasons = ["X spent", "X withdrawn", "X expired", "X sold_out", "X held"]
  expect reasons.filter(reason => endings.count(it => it.contains("skipped {reason}")) < 3) == []
  wanted = ["LIMIT OK", "LIMIT ERR in_use"]
  expect wanted.filter(ending => endings.count(it => it.starts_with(ending)) < 3) == []
}
