// A claim as it's saved.
import time { Date }
import server/private_rows { Private }
import server/store
import ../share/clock { Span }
import ../share/status { Status }
import ../share/words { Note }

// A group's id, and the claim's number within that group. Numbering each group's claims separately
// keeps a gap in the numbers from showing how many the others have made.
pub type ClaimKey = (Text, Int)

// A time when a representative was at the hearing. `id` tells the lines of a form apart.
pub data Visit { id: Int, representative_id: Text, span: Span }

// A change of status. `by` is an account's id.
pub data Step { status: Status, by: Text, at: Moment, comment: Text = "" }

// One group's attendance on one day. `author_ids` is everyone who has worked on it for the group.
pub data Claim {
  date: Date,
  visits: List<Visit>,
  note: Note,
  author_ids: List<Text>,
  status: Status = :draft,
  history: List<Step> = [],
}

pub data ClaimIndexes { date: store.Index<Date> }

pub ClaimIndexes is store.Indexes<ClaimKey, Private<Claim>> {
  fn add_keys(edit self, _key: ClaimKey, stored: Private<Claim>) {
    date = stored.read_for_index(@date).date
    @date.add(date)
  }
}
