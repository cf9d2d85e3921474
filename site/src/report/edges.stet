import ../findings
import ../rules/plan { Plan }
import ../rules/repeats { Layout }
import ./close_up { CloseUp }
import ./finding { Finding, Tone }

// How the repeats meet the selvedges.
pub view Edges(plan: Plan) {
  <section class="sheet edges">
    <header>
      <h2>"At the edges"</h2>
      <p class="hint">
        "Thread by thread, with each end's frame above it. Orange marks a cut repeat."
      </p>
    </header>
    <div class="halves">
      <CloseUp plan={plan} side={:left}/>
      <CloseUp plan={plan} side={:right}/>
    </div>
    <ul class="findings">
      <Finding tone={tone_of(plan.warp.stripes)} subject="Stripes" text={findings.stripes(plan)}/>
      <Finding tone={tone_of(plan.warp.weave)} subject="Weave" text={findings.weave(plan)}/>
      if plan.order.colors.is_symmetrical {
        <Finding tone={:good} subject="Symmetry" text={findings.symmetry(plan)}/>
      }
    </ul>
  </section>
}

fn tone_of(layout: Layout) -> Tone {
  if layout.is_whole() { :good } else { :cut }
}
