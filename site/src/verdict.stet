import icons { Icon }
import ./findings
import ./form/entries
import ./report/tones { Tone, ToneIcon }
import ./rules/plan { Plan }

// Stays in sight with the answer, and the button that sends the order's form.
pub view Verdict(plan: Plan) {
  (tone, headline, detail) = match entries.problem {
    some(why) => (Tone.bad, "The figures leave out the entry that's marked in red.", why)
    none => judge(plan)
  }

  <footer class="verdict">
    <ToneIcon tone={tone}/>
    <p role="status"><strong>{headline}</strong> " " <span>{detail}</span></p>
    <button class="primary" form="order" disabled={not plan.can_be_issued()}>
      <Icon name={icons.ticket}/>
      "Issue ticket"
    </button>
  </footer>
}

fn judge(plan: Plan) -> (Tone, Text, Text) {
  if plan.refusal() is some(reason) {
    (headline, why) = findings.refusal(plan, reason)
    return (:bad, headline, why)
  }

  if findings.unsuited(plan) is not none {
    also = what_breaks(plan).map(broken => "Also, {broken} at the edge. ") else ""
    return (
      :doubtful,
      "It fits, but the threading doesn't suit the structure.",
      "{also}Check the threading, or issue it as it is.",
    )
  }

  whole = if plan.order.colors.borders is not none {
    "Every stripe repeat is whole, and the weave doesn't break."
  } else {
    "Every repeat is whole."
  }

  broken = what_breaks(plan) else return (:good, "It fits, and it balances.", whole)
  (
    :cut,
    "It fits, but {broken} at the edge.",
    "Choose a width that balances, or issue it as it is.",
  )
}

fn what_breaks(plan: Plan) -> Text? {
  match (plan.warp.stripes.is_whole(), not plan.warp.weave_breaks()) {
    (true, true) => none
    (true, false) => "the weave breaks"
    (false, true) => "the stripes break"
    (false, false) => "the stripes and the weave break"
  }
}
