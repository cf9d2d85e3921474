import ../findings
import ../rules/plan { Check, Plan }
import ./finding { Finding }
import ./frames { FrameLoads }

// The order against each of the loom's limits, after anything that's wrong with its threading.
pub view Fit(plan: Plan) {
  <section class="sheet fit">
    <h2>"On the loom"</h2>
    <div class="halves">
      <ul class="findings">
        if findings.no_cloth(plan) is some((_, why)) {
          <Finding tone={:bad} subject="Threading" text={why}/>
        }
        if findings.unsuited(plan) is some(warning) {
          <Finding tone={:doubtful} subject="Threading" text={warning}/>
        }
        // Room for the pattern goes without saying, unless there's too little.
        if plan.is_too_narrow() {
          <Finding tone={:bad} subject={Check.pattern.label} text={findings.check(plan, :pattern)}/>
        }
        for check in Check.all {
          if check == :pattern { continue }
          <Finding
            tone={if plan.passes(check) { :good } else { :bad }}
            subject={check.label}
            text={findings.check(plan, check)}
          />
        }
      </ul>
      <FrameLoads plan={plan}/>
    </div>
  </section>
}
