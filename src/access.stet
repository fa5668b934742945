// Who may do what. Anyone can sign up, but a reservation can't be taken back, so an operator has to
// let them in before they can make one.
import error
import json { Json }
import server/attachments
import server/http
import server/members
import server/saved_state { Tx }
import server/verbs
import ./scan { Scan }
import ./state { FileKey, State }

pub const scientist_rank = 1
pub const operator_rank = 2
pub const admin_rank = 3  // The first operator outranks the others, and so can remove them.

pub table Role | rank: Int {
  guest        | 0
  scientist    | scientist_rank
  operator     | operator_rank
}

pub Role is Json

pub type Scientist = verbs.HasRole<Text, scientist_rank>
pub type Operator = http.Staff<Text>

// An account that has ever had such a role is never removed.
pub fn is_let_in(rank: Int) -> Bool { rank >= scientist_rank }

// A guest keeps the promises that they have, but gets nothing beyond them.
pub fn may_overrun(tx: Tx) -> Bool { tx.role >= scientist_rank }

// The queue passes over a guest's scan.
pub fn may_be_admitted(everyone: members.Members, owner: Str) -> Bool {
  everyone.get(owner) is some(member) and member.role >= scientist_rank
}

// Someone else's scan gets 404, as if it didn't exist.
pub fn own_scan(state: State, user_id: Str, id: Str) -> Scan {
  claim if succeeds { state.scans.row(id) == result and result.owner == user_id }

  scan = error.found(state.scans.get(id))
  if scan.owner != user_id { fail error.not_found() }
  scan
}

// Returns none if the scan has no such file.
pub fn own_file(state: State, user_id: Str, key: FileKey) -> attachments.File? {
  claim succeeds == (state.scans.row(key.0)?.owner == user_id)
  claim if succeeds { identical(result, state.files.row(key)?.file) }

  _ = own_scan(state, user_id, key.0)
  state.files.get(key)?.file
}
