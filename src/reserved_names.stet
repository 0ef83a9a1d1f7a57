// The names that nobody may join under, since they're the shared computer's own logins.
import settings

const system_names: List<Text> = ["root", "admin", "nobody", "www-data", "daemon", "postmaster"]

// `main` gives this to the rest of the program, by `settings.Given`.
pub data ReservedNames { names: Set<Text> }

pub fn from_settings() -> ReservedNames {
  ReservedNames { names: Set.of(system_names + (settings.list("RESERVED_NAMES") else [])) }
}

pub fn is_reserved(name: Str) -> Bool { settings.Given<ReservedNames>.get().names.has(name) }
