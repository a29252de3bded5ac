// Where a proposal can land.

pub table Outcome | label: Str       | gets_grain: Bool {
  accepted        | "Accepted"       | true
  in_lottery      | "In the lottery" | false
  won             | "Won by lot"     | true
  lost            | "Lost by lot"    | false
  declined        | "Declined"       | false
}

claim every outcome: Outcome { outcome.gets_grain == (outcome is :accepted | :won) }
