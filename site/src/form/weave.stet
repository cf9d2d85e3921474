import ../desk
import ../rules/weaves { Weave }
import ../words
import ./entries
import ./field { Field }
import ./mark { MarkFields }
import ./stripes { YarnSelect }

type ThreadingText = Text where weaves.read_threading(it) is not none

pub view WeaveFields() {
  order = desk.order
  threading: ThreadingText = weaves.threading_text(order.threading)

  <section>
    <h2>"Weave"</h2>
    <label>
      "Structure"
      <select value={order.weave} on.change={desk.change_order(it => it.choose_weave(value))}>
        for weave in Weave.all { <option value={weave.name}>{weave.label}</option> }
      </select>
    </label>
    <label>
      "Threading"
      <input title={entries.threading} value={threading} on.change={set_threading(value)}/>
    </label>
    <p class="hint weave-size">
      <strong>"One repeat is {words.ends(order.threading.size)}. "</strong>
      "List the frame that lifts each end. To spread the load, you can use more frames."
    </p>
    <div class="pairs">
      <Field label="Each selvedge" unit="ends">
        <input
          inputmode="numeric"
          title={entries.selvedge}
          value={order.selvedge_ends}
          on.change={desk.change_order(it => it.selvedge_ends = value)}
        />
      </Field>
      <label>
        "Selvedge yarn"
        <YarnSelect
          label="Selvedge yarn"
          colors={order.colors}
          yarn={order.colors.selvedge}
          on.choose={desk.change_colors(it => it.set_selvedge(value))}
        />
      </label>
    </div>
    <MarkFields/>
    <div class="pairs">
      <label>
        "Weft yarn"
        <YarnSelect
          label="Weft yarn"
          colors={order.colors}
          yarn={order.colors.weft}
          on.choose={desk.change_colors(it => it.set_weft(value))}
        />
      </label>
    </div>
    <p class="hint">"The selvedges are part of the width, and take two frames of their own."</p>
  </section>
}

fn set_threading(text: ThreadingText) {
  threading = weaves.read_threading(text) else panic("a ThreadingText always reads")
  desk.change_order(it => it.threading = threading)
}
