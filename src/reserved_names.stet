// The names that nobody may join under, since they're the shared computer's own logins.
import logging
import settings

const system_names: List<Text> = ["root", "admin", "nobody", "www-data", "daemon", "postmaster"]

// `main` gives this to the rest of the program, by `settings.Given`.
pub data ReservedNames { names: Set<Text> }

pub fn from_settings() -> ReservedNames {
  ReservedNames { names: Set.of(system_names + (settings.list("RESERVED_NAMES") else [])) }
}

pub fn is_reserved(name: Str) -> Bool { settings.Given<ReservedNames>.get().names.has(name) }

// Such an account stays as it is, so someone has to keep it apart from the system's login.
pub fn warn_of_accounts(has_account: fn(Str) -> Bool) {
  for name in settings.Given<ReservedNames>.get().names {
    if has_account(name) {
      logging.warn("an account has a reserved name", [("name", "{name}")])
    }
  }
}
