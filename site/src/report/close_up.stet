import ../rules/plan { Plan }
import ../words
import ./interlacing { Side, Span, ends_shown, picks_shown }

// One edge of the cloth as it will be woven, with its threading above it.
pub view CloseUp(plan: Plan, side: Side) {
  shown = interlacing.window(plan, side)
  rows = plan.warp.by_frame.size
  width = ends_shown + interlacing.widening(plan, side)
  left = if side == :left { shown.from } else { shown.to - width }
  title = if side == :left { "Left edge" } else { "Right edge" }
  cut_stripes = interlacing.cut(plan, plan.warp.stripes, side).within(shown)
  cut_weave = interlacing.cut(plan, plan.warp.weave, side).within(shown)

  <figure class="close-up side-{side.name}">
    <svg
      viewBox="{left} {-1 - rows} {width} {rows + picks_shown + 3}"
      role="img"
      aria-label="{title} of the cloth"
    >
      <Block class="draft" span={shown} top={-1 - rows} height={rows}/>
      <Block class="cut-weave" span={cut_weave} top={-1 - rows} height={rows}/>
      <path class="threading" d={interlacing.threading_squares(plan, shown)}/>
      <Block class="shadow" span={shown} top={0} height={picks_shown}/>
      <Floats plan={plan} shown={shown}/>
      <Block class="cut-stripes" span={cut_stripes} top={picks_shown + 1} height={1}/>
    </svg>
    <figcaption>
      <strong>"{title} "</strong>
      "ends {words.grouped(min(shown.from + 1, shown.to))} to {words.grouped(shown.to)}"
    </figcaption>
  </figure>
}

view Block(span: Span, top: Int, height: Int, ...rect) {
  if not span.is_empty() {
    <rect x={span.from} y={top} width={span.to - span.from} height={height} .../>
  }
}

// Each thread is drawn twice, the second time thin and pale, so that it looks round.
view Floats(plan: Plan, shown: Span) {
  colors = plan.order.colors
  weft = interlacing.weft_floats(plan, shown)

  <g class="floats">
    <path class="picks" stroke={colors.yarns[colors.weft].color} d={weft}/>
    <path class="shade" d={weft}/>
    for position, yarn in colors.yarns key position {
      floats = interlacing.warp_floats(plan, shown, position)

      <path class="ends" stroke={yarn.color} d={floats}/>
      <path class="sheen" d={floats}/>
    }
  </g>
}
