import icons { Icon }
import extra/sortable { Sortable }
import ../desk
import ../rules/colorway { Colorway, Stripe, max_stripes }
import ../swatch { RepeatBar }
import ../words
import ./entries
import ./yarn_choice { YarnSelect }

pub view StripeFields() {
  colors = desk.order.colors

  <section>
    <header>
      <h2>"Stripes"</h2>
      <label>
        <input
          type="checkbox"
          role="switch"
          checked={colors.is_symmetrical}
          on.change={desk.change_colors(it => it.is_symmetrical = checked)}
        />
        "Symmetrical"
      </label>
    </header>
    <RepeatBar colorway={colors}/>
    <p class="hint repeat-size">
      <strong>"One repeat is {words.ends(desk.plan.warp.stripes.size)}. "</strong>
      if colors.is_symmetrical {
        "List the stripes from its edge to its middle, and the rest is mirrored."
      } else {
        "List the stripes from left to right."
      }
    </p>
    <Sortable
      class="stripes"
      items={colors.stripes}
      id={stripe => stripe.id}
      name={stripe => "{words.yarn_name(colors, stripe.yarn)}, {words.ends(stripe.ends)}"}
      label="Stripes"
      by_handle_only
      on.move={move(value)}
    >
      view row(stripe) { <StripeRow colors={colors} stripe={stripe}/> }
    </Sortable>
    <button
      type="button"
      class="add"
      disabled={colors.stripes.size == max_stripes}
      on.click={desk.change_colors(it => it.add_stripe())}
    >
      <Icon name={icons.plus}/>
      "Add a stripe"
    </button>
  </section>
}

fn move(moved: sortable.Move<Size>) {
  desk.change_colors(it => it.move_stripe(moved.id, moved.to.index))
}

fn set(stripe: Stripe) { desk.change_colors(it => it.set_stripe(stripe)) }

fn remove(stripe: Stripe) { desk.change_colors(it => it.remove_stripe(stripe.id)) }

view StripeRow(colors: Colorway, stripe: Stripe) {
  live number = 1 + (colors.stripes.find_where(other => other.id == stripe.id) else 0)

  <div class="stripe">
    <YarnSelect
      label="Yarn of stripe {@number}"
      colors={colors}
      yarn={stripe.yarn}
      on.choose={set(Stripe { ..stripe, yarn: value })}
    />
    <span class="input">
      <input
        aria-label="Ends in stripe {@number}"
        inputmode="numeric"
        title={entries.stripe}
        value={stripe.ends}
        on.change={set(Stripe { ..stripe, ends: value })}
      />
      <span class="unit">"ends"</span>
    </span>
    <button
      type="button"
      class="ghost icon"
      aria-label="Remove stripe {@number}"
      disabled={colors.stripes.size == 1}
      on.click={remove(stripe)}
    >
      <Icon name={icons.x}/>
    </button>
  </div>
}
