import ../desk
import ../findings
import ../rules/balance
import ../rules/plan { Plan }
import ../rules/selvedges
import ./close_up { CloseUp }
import ./tones { Finding, Tone }

// How the repeats meet the selvedges.
pub view Edges(plan: Plan) {
  live can_keep_width = balance.can_keep_width(plan)

  <section class="sheet edges" tabindex="-1">
    <header>
      <h2>"At the edges"</h2>
      <p class="hint">"Thread by thread, with each end's frame above it. Orange marks a break."</p>
    </header>
    <div class="halves">
      <CloseUp plan={plan} side={:left}/>
      <CloseUp plan={plan} side={:right}/>
    </div>
    <ul class="findings">
      if plan.has_stripes() {
        <Finding
          tone={tone_of(not plan.warp.stripes.is_whole())}
          subject="Stripes"
          text={findings.stripes(plan)}
        />
        <Finding
          tone={tone_of(plan.warp.weave_breaks())}
          subject="Weave"
          text={findings.weave(plan)}
        />
      }
      if findings.borders(plan) is some(sizes) {
        <Finding
          tone={if plan.has_stripes() { :good } else { :bad }}
          subject="Borders"
          text={sizes}
        />
      }
      if findings.mark(plan) is some(place) {
        <Finding
          tone={if selvedges.is_mark_cut_short(plan.order) { :doubtful } else { :good }}
          subject="Mark"
          text={place}
        />
      }
      if plan.order.colors.is_symmetrical {
        <Finding tone={:good} subject="Symmetry" text={findings.symmetry(plan)}/>
      }
    </ul>
    // It's well away from the offered widths, one of which could slide under a double click.
    if @can_keep_width {
      <button type="button" class="add" on.click={desk.change_colors(it => it.add_borders())}>
        "Keep this width with plain borders"
      </button>
    }
  </section>
}

fn tone_of(is_broken: Bool) -> Tone {
  if is_broken { :cut } else { :good }
}
