// The stored data, and the rules that every change to it has to pass.
import server/saved_state { Tx }
import server/store
import ./site { Station }

pub const manager_role = 1

pub type State { pub stations: store.Table<Text, Station> = store.Table() }
pub State is store.Tables

pub const database = saved_state.Database<State>.new()

pub State is saved_state.Stored {
  keeps_members = true

  fn rules(before: State, after: State, edit tx: Tx) {
    State { stations } = after  // A new table won't compile until it's listed here.

    same_site = stations.all_changes(before.stations, (_, _, _) => false)
    tx.guard_rule("only the manager changes the platform", same_site or tx.role >= manager_role)
    tx.guard_rule(
      "stations are limited",
      stations.size() <= 20,
      message: "The limit is 20 stations.",
    )
  }
}
