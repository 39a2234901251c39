// The harm that `match_with` can't do, and why.

part of reports

// Whether the answer names no label but this one.
spec fn Match.names_only(self, own: Label) -> Bool {
  match self {
    :expected(label) | :unexpected(label) | :matched(label) => label == own
    else => true
  }
}

// A parcel that lacks at most two characters is never sent to another's address, listed or not.
pub proof fn two_gaps_never_mislead(
  report: Report,
  table: Votes,
  listed: [Label],
  max_unsettled: MaxUnsettled,
  own: Label,
) {
  require report.describes(table), table.unsettled_count() <= 2, table.settles_only_on(own)

  claim report.match_with(listed, max_unsettled).names_only(own)

  answer = report.match_with(listed, max_unsettled)
  if answer is :expected(label) | :unexpected(label) | :matched(label) {
    two_faults_leave_one_label(table, label, own)
  }
}

// Nor is a listed parcel with one wrong character, however many it lacks. This doesn't use
// `is_close`, so that it would catch a mistake there.
pub proof fn one_misread_never_misleads(
  report: Report,
  table: Votes,
  listed: [Label],
  max_unsettled: MaxUnsettled,
  own: Label,
) {
  require report.describes(table), listed.has(own), table.lacked_count(own) <= 1

  claim report.match_with(listed, max_unsettled).names_only(own)

  // A label that's read has no gaps, so it's within one character of the parcel's own.
  if report.outcome is :label(label) {
    prove table.unsettled_count() == 0 and table.settles_only_on(label)
    two_faults_leave_one_label(table, label, own)
  }
}

// Two labels differ in three positions. If a has every settled character, those can only be ones
// that are unsettled, or settled against b.
proof fn two_faults_leave_one_label(table: Votes, a: Label, b: Label) {
  claim if table.settles_only_on(a) and table.unsettled_count() + table.lacked_count(b) <= 2 {
    a == b
  }

  labels.labels_are_far_apart(a.characters, b.characters)
}

// So with at most one position unsettled, no match is ever lost to a close label.
pub proof fn one_gap_leaves_no_other_label_close(table: Votes, label: Label, other: Label) {
  require table.unsettled_count() <= 1, table.settles_only_on(label)

  claim other == label or not table.is_close(other)

  two_faults_leave_one_label(table, label, other)
}
