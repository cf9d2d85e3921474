import ../desk
import ./entries
import ./field { Field }
import ./yarn_choice { YarnField }

pub view MarkFields() {
  colors = desk.order.colors

  <label>
    <input
      type="checkbox"
      role="switch"
      checked={colors.mark is not none}
      on.change={desk.change_colors(it => if checked { it.add_mark() } else { it.mark = none })}
    />
    "Selvedge mark"
  </label>
  if colors.mark is some(line) {
    <div class="pairs">
      <YarnField
        label="Mark yarn"
        colors={colors}
        yarn={line.yarn}
        on.choose={desk.change_colors(it => it.set_mark_yarn(value))}
      />
      <Field label="Mark width" unit="ends">
        <input
          inputmode="numeric"
          title={entries.mark}
          value={line.ends}
          on.change={desk.change_colors(it => it.set_mark_ends(value))}
        />
      </Field>
    </div>
  }
}
