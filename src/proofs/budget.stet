// Why a line that's judged again by the shipped fallbacks is right for all of the records.
part of report

spec fn is_usual(records: Catalog, line: Line) -> Bool {
  rules.is_right_line(records, line)
    and line.is_left_out is none
    and has_no_repeats(line.blocked_by else [])
}

// Whether `line` is what becomes of the usual one, if only the narrowed catalog's fallbacks are
// shipped.
spec fn is_under(narrowed: Catalog, records: Catalog, line: Line, usual: Line) -> Bool {
  is_line_of(line, usual.group())
    and follows_from(line, usual)
    and loads_only(line, narrowed.fallbacks)
    and has_no_repeats(line.blocked_by else [])
    and if line.is_left_out is none {
      rules.is_right_line(records, line)
    } else {
      line.is_left_out == true
        and line.outcome is :unsupported | :unknown
        and records.release(line.browser, line.version) is some(release)
        and rules.is_right_verdict(records, release, :degraded)
        and rules.is_right_line(narrowed, line)
    }
}

proof fn is_judged_again(narrowed: Catalog, records: Catalog, line: Line, usual: Line) {
  require rules.is_narrowed(narrowed, records) and is_line_of(line, usual.group())
  require rules.is_right_line(records, usual) and usual.load is not none
  require rules.is_right_line(narrowed, line)
  require if line.outcome == :degraded {
    line.is_left_out is none
  } else {
    line.is_left_out == true
  }

  require loads_only(line, narrowed.fallbacks) and has_no_repeats(line.blocked_by else [])
  claim is_under(narrowed, records, line, usual)
}
