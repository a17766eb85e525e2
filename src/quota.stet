// Limits on the records that one report may have to read, which keep its time and memory bounded.
import error

pub const features = 1_000
pub const fallbacks = 500
pub const versions = 10_000          // Of all browsers together.
pub const records_per_feature = 200  // Only the versions where support changes need one.

// `count` includes the write that's being made. Failing rolls that back.
pub fn enforce(count: Int, most: Int) {
  if count > most {
    fail error.conflict("There's no room for another.", code: "quota_exceeded")
  }
}

expect enforce(3, 2) fails error.Error { status: 409, .. }
