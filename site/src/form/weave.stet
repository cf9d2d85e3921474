import ../desk
import ../rules/weaves { Weave }
import ../words
import ./entries
import ./mark { MarkFields }
import ./selvedges { SelvedgeFields }
import ./yarn_choice { YarnField }

type ThreadingText = Text where weaves.read_threading(it) is not none

// All that the form has under the heading "Weave".
pub view WeaveSection() {
  <section>
    <h2>"Weave"</h2>
    <WeaveFields/>
    <SelvedgeFields/>
    <MarkFields/>
    <WeftField/>
    <p class="hint">"The selvedges are part of the width, and take two frames of their own."</p>
  </section>
}

view WeaveFields() {
  order = desk.order
  threading: ThreadingText = weaves.threading_text(order.threading)

  <label>
    "Structure"
    <select value={order.weave} on.change={desk.change_order(it => it.choose_weave(value))}>
      for weave in Weave.all { <option value={weave.name}>{weave.label}</option> }
    </select>
  </label>
  <label>
    "Threading"
    <input title={entries.threading} value={threading} on.change={set_threading(value)}/>
  </label>
  <p class="hint weave-size">
    <strong>"One repeat is {words.ends(order.threading.size)}. "</strong>
    "List the frame that lifts each end. To spread the load, you can use more frames."
  </p>
}

fn set_threading(text: ThreadingText) {
  threading = weaves.read_threading(text) else panic("a ThreadingText always reads")
  desk.change_order(it => it.threading = threading)
}

view WeftField() {
  colors = desk.order.colors

  <div class="pairs">
    <YarnField
      label="Weft yarn"
      colors={colors}
      yarn={colors.weft}
      on.choose={desk.change_colors(it => it.set_weft(value))}
    />
  </div>
}
