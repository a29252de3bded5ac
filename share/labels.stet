// What a proposal is called wherever it's listed.

pub fn proposal_label(number: Int, title: Str) -> Text { "{number}. {title}" }

expect proposal_label(3, "Gases") == "3. Gases"
