// The keys by which operators and the shared computer call without logging in.
//
// Only their hashes are kept. A refusal quotes nothing from a setting, since even what stands in a
// name's place may be a key.
import settings
import sha256
import unicode
import server/credentials

// The server library only limits guesses at a token of under 16 bytes, so no guesser can get a key
// of this size refused.
const min_key_chars = 32

// A request's headers may take 32 KiB in all, and this leaves room for the others.
const max_key_bytes = 31 << 10

pub type Holder = operator(name: Text) | computer

pub type Keyring { holders: Map<[u8; 32], Holder> = Map() }

pub fn from_settings() -> Keyring {
  var keyring = Keyring {}
  if settings.secret("OPERATOR_KEYS") is some(pairs) {
    for pair in pairs.expose().split(',') {
      if unicode.trim(pair).is_empty() { continue }
      (name, rest) = pair.cut(':')
      key = rest else fail settings.invalid("OPERATOR_KEYS", "must be name:key pairs")
      keyring.add("OPERATOR_KEYS", unicode.trim(key), :operator(unicode.trim(name)))
    }
  }

  if settings.secret("COMPUTER_KEY") is some(key) {
    keyring.add("COMPUTER_KEY", unicode.trim(key.expose()), :computer)
  }

  keyring
}

fn Keyring.add(edit self, setting: Literal, key: Str, holder: Holder) {
  if key.char_count() < min_key_chars {
    fail settings.invalid(setting, "a key has fewer than {min_key_chars} characters")
  }

  if key.size > max_key_bytes {
    fail settings.invalid(setting, "a key has more than {max_key_bytes} bytes")
  }

  // Such a key can't be sent in a header, or is two pairs with no comma between them.
  if key.chars.any(char => char.is_space() or char.is_unsafe_to_print() or char == ':') {
    fail settings.invalid(setting, "a key contains white space, a control character or a colon")
  }

  hash = sha256.sha256(key)
  if @holders.has(hash) {
    fail settings.invalid(setting, "repeats a key from OPERATOR_KEYS")
  }

  @holders[hash] = holder
}

pub fn Keyring.check_names(self, is_operator: fn(Str) -> Bool) {
  for at, holder in @holders.values() {
    if holder is :operator(name) and not is_operator(name) {
      fail settings.invalid("OPERATOR_KEYS", "the name in pair {at + 1} isn't an operator's")
    }
  }
}

pub fn Keyring.holder_of(self, token: credentials.Unverified?) -> Holder? {
  @holders.get(try token?.hash())
}
