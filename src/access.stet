// Who may send which requests.
import json
import settings
import server/config
import ./protocol { Request }

// The host runs the show. The shop is the storefront's backend, which acts for any shopper.
pub type Role = host | shop

const min_token_size = 16

// Reads TOKENS, which is a list such as "host:TOKEN,shop:TOKEN".
pub fn read_tokens() -> config.Tokens {
  tokens = config.tokens_from_env("TOKENS")
  if tokens.names().any(name => Role.from_name(name) is none) {
    fail config.exit_error(2, "each name in TOKENS has to be host or shop")
  }

  if token_sizes().any(size => size < min_token_size) {
    fail config.exit_error(2, "each token in TOKENS has to have at least {min_token_size} bytes")
  }

  tokens
}

// A `config.Tokens` keeps only hashes, so this reads TOKENS again, once that has accepted it. Its
// other form is a JSON object that maps each token to its name.
fn token_sizes() -> List<Size> {
  setting = (settings.secret("TOKENS") else panic("TOKENS was set")).expose()
  if setting.trim_start().starts_with("\{") {
    names = json.try_decode<Map<Text, Text>>(setting) else panic("TOKENS was valid JSON")
    return names.map((token, _) => token.size)
  }

  setting.split(',').map(pair => (pair.cut(':').1 else panic("each token had a name")).size)
}

pub fn Role.may_send(self, request: Request) -> Bool {
  match request {
    :issue(_) | :announce(_) | :withdraw(_) | :set_limit(_, _) => self is :host
    :begin_edit | :draft(_) | :publish => self is :host
    :list_offers | :begin_cart(_) | :cart(_) | :quote | :commit(_) | :abort => true
    :begin_return(_) | :return_item(_) | :refund => true
    :show_coupon(_, _) | :show_code(_) | :show_order(_) => true
  }
}
