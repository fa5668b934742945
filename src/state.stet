// The stored data, and the rules that every change to it has to follow.
import server/saved_state { Tx }
import server/store
import ./forecast { Forecast }
import ./scan { Scan }
import ./units { Bytes }

pub data ScanIndexes { owner: store.Index<Text> }

pub ScanIndexes is store.Indexes<Text, Scan> {
  fn add_keys(edit self, _id: Text, scan: Scan) { @owner.add(scan.owner) }
}

// The capacity is a setting. It's saved so that the rules can see it.
pub type State {
  pub capacity: Bytes = 0,
  pub scans: store.Table<Text, Scan, store.InMemory, ScanIndexes> = store.Table(),
}

pub State is store.Tables

pub const database = saved_state.Database<State>.new()

pub fn State.forecast(self) -> Forecast { Forecast(@scans.all().map(row => row.value().hold())) }

// Whether every stored and promised byte has room, at every time.
pub fn State.fits(self) -> Bool { @forecast().peak() <= @capacity }

pub State is saved_state.Stored {
  keeps_members = true

  fn rules(before: State, after: State, edit tx: Tx) {
    State { capacity: _, scans } = after

    tx.guard_rule("no space is promised twice", after.fits())

    only_own_scans = scans.all_old_rows(before.scans, scan => scan.owner == tx.user_id)
      and scans.all_new_values(before.scans, scan => scan.owner, owner => owner == tx.user_id)
    tx.guard_rule("only its owner can change a scan", only_own_scans)
  }
}
