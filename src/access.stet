// Who may do what. Everyone who is signed in sees everything, uploads documents and records
// evidence. Only leads may use a route whose handler takes a `Lead`.
import json { Json }
import server/http
import server/saved_state { Tx }

// A higher rank includes the lower ones. An admin is a lead who may also dismiss other leads.
pub table Role | rank: Int {
  engineer     | 0
  lead         | 1
  admin        | 2
}

pub Role is Json

pub type Lead = http.Staff<Text>

pub fn role_of(rank: Int) -> Role {
  Role.all.first_where(role => role.rank == rank) else panic("only a Role's rank is ever given")
}

pub fn is_lead(tx: Tx) -> Bool { tx.role >= Role.lead.rank }

pub fn may_discard(tx: Tx, uploader: Str) -> Bool { is_lead(tx) or tx.user_id == uploader }
