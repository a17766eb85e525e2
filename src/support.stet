// Whether a version of a browser has a feature, going by what contributors have recorded.
import json { Json }
import sql { Row }
import ./version { Version }

pub type Status = supported | broken | missing
pub Status is Json
pub Status is Row

// What a contributor found of one feature in one version of a browser. It also stands for the
// browser's later versions, up to the next record.
pub data Record is Row { version: Version, status: Status }

pub type Support = present | absent | unknown

// `history` has the records of one feature in one browser, in any order.
pub fn support_in(history: [Record], version: Version) -> Support {
  // A feature is present exactly when it has been recorded as supported, and not contradicted
  // since.
  claim (result == :present) == any good in history {
    good.status == :supported and good.version.rank <= version.rank and every bad in history {
      bad.status == :supported or not (good.version.rank <= bad.version.rank <= version.rank)
    }
  }

  // Nothing in the other records can hide that it's broken here.
  claim every record in history {
    if record.version == version and record.status == :broken { result == :absent }
  }

  claim if history.size == 0 { result == :unknown }
  claim if history.any(record => record.version.rank <= version.rank) { result != :unknown }

  // If two records are for one version, the one against the feature decides.
  latest = history
    .filter(record => record.version.rank <= version.rank)
    .max_by(record => record.version.rank * 2 + if record.status == :supported { 0 } else { 1 })
  if latest is some(record) {
    return if record.status == :supported { :present } else { :absent }
  }

  // The version is older than every record. If the first says "supported", that's when the feature
  // arrived. But one that says "broken" or "missing" tells nothing of what came before.
  first = history.min_by(record => record.version.rank) else return :unknown
  if first.status == :supported { :absent } else { :unknown }
}
