// Whether a version of a browser has a feature, going by what contributors have recorded.
import json { Json }
import sql { Row }
import ./version { Version }

pub type Status = supported | broken | missing
pub Status is Json
pub Status is Row

// What a contributor found of one feature in one version of a browser. It also stands for the
// browser's later versions, up to the next record.
pub data Record is Row { version: Version, status: Status }

pub type Support = present | absent | unknown

// The feature has been recorded as supported, and not contradicted since.
pub spec fn is_present(history: [Record], version: Version) -> Bool {
  any good in history {
    good.status == :supported and good.version.rank <= version.rank and every bad in history {
      bad.status == :supported or not (good.version.rank <= bad.version.rank <= version.rank)
    }
  }
}

// The records don't tell: there's none up to this version, and they don't begin by saying that the
// feature arrived in a later one.
pub spec fn is_unknown(history: [Record], version: Version) -> Bool {
  every record in history {
    record.version.rank > version.rank and any bad in history {
      bad.status != :supported and bad.version.rank <= record.version.rank
    }
  }
}

// `history` has the records of one feature in one browser, in any order.
pub fn support_in(history: [Record], version: Version) -> Support {
  claim (result == :present) == is_present(history, version)
  claim (result == :unknown) == is_unknown(history, version)

  // Nothing in the other records can hide that it's broken here.
  claim every record in history {
    if record.version == version and record.status == :broken { result == :absent }
  }

  claim if history.size == 0 { result == :unknown }
  claim if history.any(record => record.version.rank <= version.rank) { result != :unknown }

  // If two records are for one version, the one against the feature decides.
  latest = history
    .filter(record => record.version.rank <= version.rank)
    .max_by(record => record.version.rank * 2 + if record.status == :supported { 0 } else { 1 })
  if latest is some(record) {
    return if record.status == :supported { :present } else { :absent }
  }

  // The version is older than every record. If the first says "supported", that's when the feature
  // arrived. But one that says "broken" or "missing" tells nothing of what came before.
  first = history.min_by(
    record => record.version.rank * 2 + if record.status == :supported { 1 } else { 0 }
  ) else return :unknown
  if first.status == :supported { :absent } else { :unknown }
}
