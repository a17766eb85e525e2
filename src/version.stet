// A browser's version, such as 9, 10.2 or 10.2.1. Versions compare as numbers, so 9 is before 10
// and 1.9 before 1.10. Zeros at the end don't count, so 10.0 is the same version as 10.

const part_limit = 1_000_000

type Rank = Int where 0 <= it < part_limit * part_limit * part_limit

// `rank` has the three parts as its digits, in base `part_limit`. A later version has a higher one.
pub type Version { pub readonly rank: Rank }

pub fn Version.parse(text: Str) -> Version? {
  parts = text.split('.').list()
  if parts.size > 3 { return none }

  major = try parse_part(parts[0])
  minor = try parse_part(parts.get(1) else "0")
  patch = try parse_part(parts.get(2) else "0")
  Version { rank: (major * part_limit + minor) * part_limit + patch }
}

type Part = Int where 0 <= it < part_limit

fn parse_part(text: Str) -> Part? { Part.of(try Int.of(try text.to_u64())) }

pub Version is Shown {
  fn text(self) -> Text {
    major = @rank / part_limit / part_limit
    minor = @rank / part_limit % part_limit
    patch = @rank % part_limit
    if patch != 0 { return "{major}.{minor}.{patch}" }
    if minor != 0 { "{major}.{minor}" } else { "{major}" }
  }
}

pub Version is FromText {
  misfit = "must be a version, such as 10 or 10.2.1"
  fn read(text: Str) -> Version? { Version.parse(text) }
}
