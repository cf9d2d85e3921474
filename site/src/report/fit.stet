import ../findings
import ../rules/plan { Limit, Plan }
import ./frames { FrameLoads }
import ./tones { Finding }

// The order against each of the loom's limits, after anything that's wrong with its threading.
pub view Fit(plan: Plan) {
  <section class="sheet fit">
    <h2>"On the loom"</h2>
    <div class="halves">
      <ul class="findings">
        if findings.no_cloth(plan) is some((_, why)) {
          <Finding tone={:bad} subject="Threading" text={why}/>
        }
        if findings.unsuited(plan) is some(warning) {
          <Finding tone={:doubtful} subject="Threading" text={warning}/>
        }
        // Room for the pattern goes without saying, unless there's too little.
        if plan.is_too_narrow_for_pattern() {
          <Finding tone={:bad} subject="Pattern" text={findings.too_narrow(plan).1}/>
        }
        for limit in Limit.all {
          <Finding
            tone={if plan.is_within(limit) { :good } else { :bad }}
            subject={limit.label}
            text={findings.against(plan, limit)}
          />
        }
      </ul>
      <FrameLoads plan={plan}/>
    </div>
  </section>
}
