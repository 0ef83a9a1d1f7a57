// The stored data, and the rules that every change to it follows.
import server/saved_state { Tx }
import server/store

// `id` is the one that sign-in knows the member by.
pub data Account { id: Text }

pub data AccountIndexes { id: store.Index<Text> }

pub AccountIndexes is store.Indexes<Text, Account> {
  fn add_keys(edit self, _name: Text, account: Account) { @id.add_unique(account.id) }
}

// Rows refer to members by name. A name never changes, and never passes to someone else.
pub type State {
  pub accounts: store.Table<Text, Account, store.InMemory, AccountIndexes> = store.Table(),
}

pub State is store.Tables

pub const database = saved_state.Database<State>.new()

pub State is saved_state.Stored {
  keeps_members = true

  fn rules(before: State, after: State, edit tx: Tx) {
    State { accounts } = after

    accounts_stay = accounts.all_changes(before.accounts, (_, earlier, later) => {
      earlier is none or later?.id == earlier?.id
    })

    kept_accounts_stay = tx.keeps_rule("an account is never deleted or given away", accounts_stay)
    proved require kept_accounts_stay
  }
}
