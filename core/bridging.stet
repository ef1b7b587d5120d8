// A report that walks from the total before to the total after.
import ./summary { Summary }

pub type Bridge {
  // The summary of the continuing lines alone.
  pub readonly like_for_like: Summary,
}

pub Bridge is Equal

pub fn of_parts(take like_for_like: Summary) -> Bridge { Bridge { like_for_like } }
