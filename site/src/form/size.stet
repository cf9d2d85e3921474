import ../desk
import ./entries
import ./field { Field }
import ./looms { LoomChoice }

pub view SizeFields() {
  order = desk.order

  <section>
    <h2>"Cloth"</h2>
    <label>
      "Name of the cloth"
      <input
        maxlength="60"
        value={order.name}
        on.change={desk.change_order(it => it.name = value)}
      />
    </label>
    <LoomChoice/>
    <div class="pairs">
      <Field label="Finished width" unit="cm">
        <input
          inputmode="decimal"
          title={entries.width}
          value={order.width}
          on.change={desk.change_order(it => it.width = value)}
        />
      </Field>
      <Field label="Finished length" unit="m">
        <input
          inputmode="decimal"
          title={entries.length}
          value={order.length}
          on.change={desk.change_order(it => it.length = value)}
        />
      </Field>
      <Field label="Shrinkage in width" unit="%">
        <input
          inputmode="decimal"
          title={entries.shrinkage}
          value={order.width_shrinkage}
          on.change={desk.change_order(it => it.width_shrinkage = value)}
        />
      </Field>
      <Field label="Shrinkage in length" unit="%">
        <input
          inputmode="decimal"
          title={entries.shrinkage}
          value={order.length_shrinkage}
          on.change={desk.change_order(it => it.length_shrinkage = value)}
        />
      </Field>
      <Field label="Warp density" unit="ends/cm">
        <input
          inputmode="decimal"
          title={entries.density}
          value={order.ends_per_cm}
          on.change={desk.change_order(it => it.ends_per_cm = value)}
        />
      </Field>
      <Field label="Weft density" unit="picks/cm">
        <input
          inputmode="decimal"
          title={entries.density}
          value={order.picks_per_cm}
          on.change={desk.change_order(it => it.picks_per_cm = value)}
        />
      </Field>
    </div>
    <p class="hint">
      "An end is a lengthwise thread, and a pick is a crosswise one. "
      "Give both densities as they are on the loom."
    </p>
  </section>
}
