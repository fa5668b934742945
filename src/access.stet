// Who may do what. Anyone can sign up, but a reservation can't be taken back, so an operator has to
// let them in before they can make one.
import json { Json }
import server/http
import server/verbs

pub const scientist_rank = 1
pub const operator_rank = 2
pub const admin_rank = 3  // The first operator outranks the others, and so can remove them.

pub table Role | rank: Int {
  guest        | 0
  scientist    | scientist_rank
  operator     | operator_rank
}

pub Role is Json

pub type Scientist = verbs.HasRole<Text, scientist_rank>
pub type Operator = http.Staff<Text>
