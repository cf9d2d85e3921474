import ../desk
import ./entries
import ./field { Field }
import ./yarn_choice { YarnField }

pub view SelvedgeFields() {
  order = desk.order

  <div class="pairs">
    <Field label="Each selvedge" unit="ends">
      <input
        inputmode="numeric"
        title={entries.selvedge}
        value={order.selvedge_ends}
        on.change={desk.change_order(it => it.selvedge_ends = value)}
      />
    </Field>
    <YarnField
      label="Selvedge yarn"
      colors={order.colors}
      yarn={order.colors.selvedge}
      on.choose={desk.change_colors(it => it.set_selvedge(value))}
    />
  </div>
}
