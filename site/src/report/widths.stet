import ../desk
import ../rules/balance
import ../rules/measures { Centimeters, Width }
import ../rules/plan { Plan }
import ../words

// The balanced widths nearby. Pressing one puts it in the order.
pub view Widths(plan: Plan) {
  live offers = balance.suggestions(plan)

  <section class="sheet widths">
    <header>
      <h2>"Widths that balance"</h2>
      <p class="hint">
        if plan.order.colors.borders is none {
          "Whole stripes, whole weave, and within this loom."
        } else {
          "Both borders exactly the least, whole stripes and whole weave between them, "
          "and within this loom."
        }
      </p>
    </header>
    if @offers.is_empty() {
      <p class="no-offers">{why_none(plan)}</p>
    } else {
      <div class="offers">
        for offer in @offers key offer.warp.ends() { <Offer offer={offer} current={plan}/> }
      </div>
    }
    if advice(plan) is some(text) { <p class="hint advice">{text}</p> }
  </section>
}

view Offer(offer: Plan, current: Plan) {
  is_chosen = offer.warp.ends() == current.warp.ends()

  <button
    type="button"
    class="offer plain"
    aria-pressed={is_chosen}
    on.click={choose(offer.order.width)}
  >
    <span class="figure">{words.cm(offer.order.width)}</span>
    <span class="change">
      if is_chosen { "Your width" } else { {difference(offer.order.width, current.order.width)} }
    </span>
    <span class="hint">
      "{words.counted(offer.warp.stripes.whole, "repeat")}, {words.ends(offer.warp.ends())}"
    </span>
  </button>
}

fn choose(width: Width) { desk.change_order(it => it.width = width) }

fn difference(offered: Centimeters, ordered: Centimeters) -> Text {
  "{words.cm((offered - ordered).abs())} {if offered < ordered { "narrower" } else { "wider" }}"
}

fn why_none(plan: Plan) -> Text {
  if plan.order.loose_pick_in_threading() is not none {
    return "No width will do, since the threading weaves no cloth."
  }

  if not plan.is_within(:frames) {
    return "No width will do, since this loom has too few frames."
  }

  fewest = balance.step_of(plan) + balance.margins(plan.order)
  cloth = if plan.order.colors.borders is none { "A balanced cloth" } else { "Such a cloth" }
  "None fits this loom. {cloth} has at least {words.ends(fewest)}."
}

// Explains why the widths are several stripe repeats apart, and how to bring them closer.
fn advice(plan: Plan) -> Text? {
  easier = balance.easier_repeats(plan)
  if easier.is_empty() { return none }
  sizes = easier.map(size => words.grouped(size)).join(" or ")
  "The stripes and the weave finish together only every {words.ends(balance.step_of(plan))}. "
    + "With a stripe repeat of {sizes}{words.no_break_space}ends, every whole repeat would balance."
}
