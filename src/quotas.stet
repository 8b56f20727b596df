// How much one matter may hold. These bound the time and the memory that its tables take.
import error
import server/http

pub table Quota | most: Int {
  people        | 500
  rates         | 800
  phases        | 100
  claims        | 100
  entries       | 100_000
  cuts          | 20
  filings       | 50
}

// Enough for a request to price the largest matter that those allow.
pub const request_limits = http.Options { cpu: 10s, memory: 1 << 30 }

// `count` is how many the matter would have after the change.
pub fn enforce(quota: Quota, count: Int) {
  if count > quota.most {
    fail error.conflict("a matter may have at most {quota.most} {quota}", code: "over_quota")
  }
}

test "a quota can be reached but not passed" {
  enforce(:people, 500)
  expect enforce(:people, 501) fails error.Error { status: 409, .. }
}
