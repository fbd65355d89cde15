// How long a search may go on. It stops at whichever limit comes first, and returns the best that
// it has.

// `work` is counted as `Navigator.work` does, from when the search's navigator was made.
pub data Budget { rounds: Int, work: Int = Int.max_value() }

pub fn Budget.part(self, parts: Int) -> Budget {
  Budget { rounds: @rounds / parts, work: @work / parts }
}
