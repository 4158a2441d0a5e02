// The store, and its settings.
part of state

import server/members
import server/saved_state
import ../roles { Role }

pub const database = saved_state.Database<State>.new()

// Users sign in with an email address that they've shown is theirs. Their session is in a cookie.
pub const store_options: saved_state.Options = saved_state.Options {
  members: members.Options {
    token_transport: :cookie,
    names: :confirmed_emails,
    top_role: Role.admin.rank(),  // so that an admin who leaves can be removed by another
  },

  // Until they're erased, the store's files have each version of a tally, beside the receipt that
  // was saved with it. README.md promises this time, and traces.tests searches the files after it.
  erase_within: 15m,

  // Each change's reply is kept on disk for a day, and may hold a whole survey.
  max_idempotency_keys_per_caller: 2_000,
}
