// The table that --by-label adds to both reports.
import json { Json }
import ./planner/quotas { Label, count_placed }
import ./survey { Survey }

// How many examples of one label a split has, is intended to have, and would have.
pub data LabelRow is Json {
  label: Text?,
  split: Text,
  now: Size,
  least: Size,
  most: Size,
  proposed: Size,
}

// Whether the row has the label's quota in that split, and its true count in the proposal.
spec fn is_row_of(survey: Survey, row: LabelRow, label: Label, split: Int) -> Bool {
  label.quotas.get(split) is some(quota)
    and row.label == label.name
    and survey.splits.get(split) == row.split
    and (row.now, row.least, row.most) == (quota.now, quota.least, quota.most)
    and row.proposed == count_placed(
      survey.examples, survey.examples.size, label.name, survey.proposal.destinations, split,
    )
}

// Returns none unless the proposal is by label.
pub fn list(survey: Survey) -> List<LabelRow>? {
  claim (result is none) == (survey.proposal.labels is none)
  claim every row in (result else []) {
    any label in (survey.proposal.labels else []) {
      any split in 0..label.quotas.size { is_row_of(survey, row, label, split) }
    }
  }

  labels = try survey.proposal.labels
  labels.flat_map(label => List.filled_by(label.quotas.size, split => row_of(survey, label, split)))
}

fn row_of(survey: Survey, label: Label, split: Size) -> LabelRow {
  proved require label.has_its_members(survey.examples)
  claim is_row_of(survey, result, label, split)

  quota = label.quotas[split]
  LabelRow {
    label: label.name,
    split: survey.splits[split],
    now: quota.now,
    least: quota.least,
    most: quota.most,
    proposed: label.members.count(at => survey.proposal.destinations[at] == split),
  }
}
