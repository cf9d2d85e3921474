import icons { Icon }
import widgets/dialog
import ../desk
import ../rules/loom { BeamLoad, Edits, Heddles, Loom, Waste, max_frames }
import ../rules/measures { Width }
import ../rules/names { Name }
import ../rules/plan { Plan }
import ../undoing
import ../words
import ./field { Field }

// The position of the loom whose dialog is open.
var editing: Size? = none

pub view LoomChoice() {
  <div class="loom-choice">
    <label>
      "Loom"
      <select value={desk.chosen_loom} on.change={desk.choose_loom(value)}>
        for position, loom in desk.looms key position {
          <option value="{position}">{describe(Plan(desk.order, loom))}</option>
        }
      </select>
    </label>
    <button type="button" on.click={@editing = desk.chosen_loom}>"Edit loom"</button>
  </div>
}

fn describe(plan: Plan) -> Text {
  verdict = if plan.first_exceeded() is none { "" } else { " (too small)" }
  "{words.loom_name(plan.loom)}, {words.short(plan.loom.reed_width)} cm{verdict}"
}

// This has a form of its own, so it's drawn outside the order's. A click beside it leaves it
// open, so that what has been typed isn't lost.
pub view LoomDialog() {
  if @editing is some(position) and desk.looms.get(position) is some(loom) {
    <dialog.AlertDialog aria-label="Edit loom" class="loom-dialog" on.close={@editing = none}>
      <LoomForm
        loom={loom}
        on.save={
          desk.edit_loom(position, value)
          @editing = none
        }
        on.cancel={@editing = none}
      />
    </dialog.AlertDialog>
  }
}

view LoomForm(loom: Loom, on.save: Edits, on.cancel) {
  var before = loom
  var name: Name = loom.name
  var reed_width: Width = loom.reed_width
  var beam_kg: BeamLoad = loom.beam_kg
  var waste: Waste = loom.waste
  var heddles: List<Heddles> = loom.heddles

  fn save() {
    after = Loom {
      name: @name,
      reed_width: @reed_width,
      heddles: @heddles,
      beam_kg: @beam_kg,
      waste: @waste,
    }

    on.save(Edits { before: @before, after })
  }

  // A key that's pressed in a dialog doesn't reach the page.
  <form on.submit={save()} on.keydown={undoing.press(event)}>
    <h2>"Edit loom"</h2>
    <div class="pairs">
      <label>"Name of the loom" <input maxlength="60" value={edit @name}/></label>
      <Field label="Reed width" unit="cm">
        <input inputmode="decimal" value={edit @reed_width}/>
      </Field>
      <Field label="Warp beam takes" unit="kg">
        <input inputmode="decimal" value={edit @beam_kg}/>
      </Field>
      <Field label="Loom waste" unit="m"><input inputmode="decimal" value={edit @waste}/></Field>
    </div>
    <HeddleFields heddles={edit @heddles}/>
    <footer>
      <button type="button" on.click={on.cancel()}>"Cancel"</button>
      <button class="primary">"Save loom"</button>
    </footer>
  </form>
}

view HeddleFields(edit heddles: List<Heddles>) {
  <fieldset>
    <legend>"Heddles on each frame"</legend>
    <div class="heddles">
      for frame in 0..@heddles.size {
        <label>"Frame {frame + 1}" <input inputmode="numeric" value={edit @heddles[frame]}/></label>
      }
    </div>
    <div class="row">
      <button
        type="button"
        disabled={@heddles.size == max_frames}
        on.click={@heddles.push(@heddles[@heddles.size - 1])}
      >
        <Icon name={icons.plus}/>
        "Add a frame"
      </button>
      <button type="button" disabled={@heddles.size == 1} on.click={_ = @heddles.pop()}>
        <Icon name={icons.minus}/>
        "Remove a frame"
      </button>
    </div>
  </fieldset>
}
