// The stored data, and the rules that every change to it has to keep.
import server/saved_state { Tx }
import server/store
import ./access
import ./names { Name }

// A company or a bank.
pub data Party { added_at: Moment }

pub type State { pub parties: store.Table<Name, Party> = store.Table() }
pub State is store.Tables

pub const database = saved_state.Database<State>.new()

pub State is saved_state.Stored {
  fn rules(before: State, after: State, edit tx: Tx) {
    State { parties } = after

    parties_stay = parties.all_changes(
      before.parties,
      (_, was, _) => was is none and access.is_operator(tx.role),
    )
    tx.guard_rule("only operators add parties, and a party stays", parties_stay)
  }
}
