// The laws, which compare calls of the package, or say what a call must never do. They're all in
// laws/, which the package never runs, and the lemmas behind them are in laws/proofs/.

part laws/ages, laws/confirmed, laws/gaps_and_order, laws/histories, laws/pairs
part laws/proofs/ages, laws/proofs/gaps_and_order, laws/proofs/histories

import time
import ./births { ages_agree, days_in_year, latest_birth }
import ./calendar { day_of }
import ./explanations { keeps_lower }
import ./repeat_visits {
  CantConfirm, Finding, Margin, Number, Reading, Rule, Suspect, Value, age_in_years, check_field,
  check_field_with_confirmed, with_margin,
}
import ./ties { names_differences }
import ./rules {
  agree, agreement_is_mutual, allows, best_leaves_no_room, fits, is_ascending, is_best,
  is_consistent, is_in_range, is_lower, is_lower_in_clashes, keeps_confirmed, margin_of,
  total_trust, whole,
}
