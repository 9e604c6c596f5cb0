// Who may send which requests.
import server/config
import ./protocol { Request }

// The host runs the show. The shop is the storefront's backend, which acts for any shopper.
pub type Role = host | shop

// Reads TOKENS, which is a list such as "host:TOKEN,shop:TOKEN".
pub fn read_tokens() -> config.Tokens {
  tokens = config.tokens_from_env("TOKENS")
  if tokens.names().any(name => Role.from_name(name) is none) {
    fail config.exit_error(2, "each name in TOKENS has to be host or shop")
  }

  tokens
}

pub fn Role.may_send(self, request: Request) -> Bool {
  match request {
    :issue(_) | :begin_edit | :draft(_) | :publish => self is :host
    :list_offers | :begin_cart(_, _) | :cart(_) | :quote | :commit(_) | :abort => true
    :begin_return(_) | :return_item(_) | :refund => true
    :show_coupon(_, _) | :show_order(_, _) => true
  }
}
