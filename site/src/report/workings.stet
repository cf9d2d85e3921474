import ../rules/plan { Plan }
import ../words

// The way back from the finished cloth to the threads on the loom.
pub view Workings(plan: Plan) {
  order = plan.order

  <dl class="workings">
    <Figure name="Finishes at" figure={words.cm(plan.finished_width())}>
      "{words.cm(order.width)} ordered"
    </Figure>
    <Figure name="On the loom" figure={words.cm(plan.width_on_loom())}>
      "before it shrinks {words.short(order.width_shrinkage)}%"
    </Figure>
    <Figure name="Warp threads" figure={words.ends(plan.warp.ends())}>
      "{words.grouped(plan.warp.inner_ends())} + 2 × {order.selvedge_ends} selvedge"
    </Figure>
    <Figure name="Warp length" figure={words.meters(plan.warp_length())}>
      "with {words.meters(plan.loom.waste)} of loom waste"
    </Figure>
  </dl>
}

view Figure(name: Str, figure: Str, children: view()) {
  <div>
    <dt>{name}</dt>
    <dd class="figure">{figure}</dd>
    <dd class="hint">children()</dd>
  </div>
}
