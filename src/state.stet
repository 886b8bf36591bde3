// The stored data, and the rules that every change to it has to pass.
import server/saved_state { Tx }
import server/store
import ./terms { Name, Skills }

// The lowest role of an account that works for the hall.
pub const dispatcher_role = 1

pub data Member { name: Name, skills: Skills }

pub type State {
  pub members: store.Table<Text, Member> = store.Table(),  // by the id of their account
}

pub State is store.Tables

pub const database = saved_state.Database<State>.new()

pub State is saved_state.Stored {
  keeps_members = true

  fn rules(before: State, after: State, edit tx: Tx) {
    // A new table won't compile until it's listed here.
    State { members } = after

    by_dispatcher = members.all_changes(before.members, (_, _, _) => tx.role >= dispatcher_role)
    tx.guard_rule("only a dispatcher keeps the roster", by_dispatcher)
  }
}
