// The stored data, and the rules that every change to it has to follow.
import server/saved_state { Tx }
import server/store
import ./units { Rate, Second, Seconds }

pub type Label = Text where 1 <= it.char_count() <= 200

pub data Scan { owner: Text, label: Label, rate: Rate, duration: Seconds, start: Second }

pub type State { pub scans: store.Table<Text, Scan> = store.Table() }
pub State is store.Tables

pub const database = saved_state.Database<State>.new()

pub State is saved_state.Stored {
  keeps_members = true

  fn rules(before: State, after: State, edit tx: Tx) {
    State { scans } = after

    only_own_scans = scans.all_old_rows(before.scans, scan => scan.owner == tx.user_id)
      and scans.all_new_values(before.scans, scan => scan.owner, owner => owner == tx.user_id)
    tx.guard_rule("only its owner can change a scan", only_own_scans)
  }
}
