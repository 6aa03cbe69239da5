// How much one account or one tour may store. Each is far more than a real tour needs.
import error
import ./terms

pub table Quota | most: Int {
  tours         | 1000  // that an account has started
  crew          | 100   // with those who are invited
  skus          | 500
  stops         | 500
  entries       | terms.max_entries  // in one night
  reprints      | 1000
  van_changes   | 20_000  // lines that are entered by hand
}

// Fails if there would be more than the quota allows.
pub fn Quota.check(self, count: Int) {
  if count > @most {
    fail error.conflict("the limit on {self} is {@most}", code: "over_quota")
  }
}
