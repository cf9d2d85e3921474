// Where the stripes are when the cloth runs out.
import ./colorway { Stripe }

// The cloth ends after `kept` ends of the stripe at `position` in the repeat.
pub data Break { position: Size, kept: Size }

// Finds the last stripe in the first `ends` of a repeat. There's none if that's no ends at all.
pub fn last_stripe(repeat: [Stripe], ends: Size) -> Break? {
  claim (result is none) == (ends == 0 or ends > repeat.sum(stripe => stripe.ends))
  claim if result is some(found) {
    1 <= found.kept <= repeat[found.position].ends
      and repeat[..found.position].sum(stripe => stripe.ends) + found.kept == ends
  }

  if ends == 0 { return none }
  var kept = ends
  for position, stripe in repeat {
    if kept <= stripe.ends { return Break { position, kept } }
    kept -= stripe.ends
  }

  none
}

test "a break falls inside a stripe, or just after it" {
  repeat = [Stripe { id: 0, yarn: 0, ends: 3 }, Stripe { id: 1, yarn: 1, ends: 2 }]
  expect last_stripe(repeat, 0) is none
  expect last_stripe(repeat, 3) == Break { position: 0, kept: 3 }
  expect last_stripe(repeat, 4) == Break { position: 1, kept: 1 }
}
