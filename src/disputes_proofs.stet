// What the claims in disputes.stet mean, and a lemma about them for privacy.stet.
part of disputes

pub spec fn saved_first(db: State, pairing: Pairing) -> Assessment? {
  db.first_scores.row(pairing)?.assessment.read(private_rows.read_as(pairing.2))
}

// Whether the second look is open, and two of the proposal's first scores are 2 or more apart.
pub spec fn has_dispute(db: State, round_id: Str, number: Int) -> Bool {
  db.second_looks.row(round_id) is not none and any low_id: Text {
    any high_id: Text {
      saved_first(db, (round_id, number, low_id)) is some(low)
        and saved_first(db, (round_id, number, high_id)) is some(high)
        and high.score - low.score >= 2
    }
  }
}

// The first scores that are shown for one proposal depend on no other proposal's.
pub proof fn unsigned_agree(a: State, b: State, user: User, round_id: Str, number: Int) {
  require every key: Pairing { a.first_scores.has(key) == b.first_scores.has(key) }
  require every id: Text {
    saved_first(a, (round_id, number, id)) == saved_first(b, (round_id, number, id))
  }

  claim if unsigned_assessments(a, user, round_id, number) is some(in_a)
      and unsigned_assessments(b, user, round_id, number) is some(in_b) {
    in_a == in_b
  }

  if a.first_scores.keys_in(:under((round_id, number))) returns keys {
    if b.first_scores.keys_in(:under((round_id, number))) returns others {
      prove every key in keys { others.has(key) }
      prove every key in others { keys.has(key) }
      same_members_sorted(keys, others, (one, next) => one < next)
      prove every key in keys { key.0 == round_id and key.1 == number }
      prove every key in keys { saved_first(a, key) == saved_first(b, key) }
      prove keys.map(key => saved_first(a, key)) == others.map(key => saved_first(b, key))
      prove first_assessments(a, round_id, number) == first_assessments(b, round_id, number)
    }
  }
}
