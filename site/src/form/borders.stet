import ../desk
import ./entries
import ./field { Field }
import ./yarn_choice { YarnField }

pub view BorderFields() {
  colors = desk.order.colors

  <section>
    <header>
      <h2>"Borders"</h2>
      <label>
        <input
          type="checkbox"
          role="switch"
          checked={colors.borders is not none}
          on.change={desk.change_colors(it => if checked {
            it.add_borders()
          } else {
            it.borders = none
          })}
        />
        "Plain borders"
      </label>
    </header>
    if colors.borders is some(plain) {
      <div class="pairs">
        <YarnField
          label="Border yarn"
          colors={colors}
          yarn={plain.yarn}
          on.choose={desk.change_colors(it => it.set_border_yarn(value))}
        />
        <Field label="Least border" unit="ends">
          <input
            inputmode="numeric"
            title={entries.border}
            value={plain.least}
            on.change={desk.change_colors(it => it.set_least_border(value))}
          />
        </Field>
      </div>
    }
    <p class="hint">
      "They keep the width, with only whole repeats and plain ground on each side."
    </p>
  </section>
}
