// A report that walks from the total before to the total after.
import ./groups { Side }
import ./summary { Summary }

pub type Bridge {
  // These two cover every line.
  pub readonly before: Int,
  pub readonly after: Int,
  // The summary of the continuing lines alone.
  pub readonly like_for_like: Summary,
  pub readonly new: Side,
  pub readonly dropped: Side,
}

pub Bridge is Equal

// The whole change, which is exactly the like-for-like change plus the new and the dropped.
pub fn Bridge.change(self) -> Int { @after - @before }

// Only dropped lines add to the total before, and only new ones to the total after.
pub fn of_parts(take like_for_like: Summary, take new: Side, take dropped: Side) -> Bridge {
  before = like_for_like.totals.before - dropped.change
  after = like_for_like.totals.after + new.change
  Bridge { before, after, like_for_like, new, dropped }
}
