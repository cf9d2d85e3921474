import ../rules/plan { Plan }
import ../rules/selvedges
import ../words
import ./shapes { percent }

// The whole width to scale, from the warp in the reed down to the finished cloth.
pub view Overview(plan: Plan) {
  (reed, on_loom, finished) = (plan.loom.reed_width, plan.width_on_loom(), plan.finished_width())
  span = max(reed.units, on_loom.units)

  <div class="overview" class.too-wide={not plan.is_within(:reed)}>
    <p class="dimension reed-width" style.width="{percent(reed.units, span)}%">
      <span>"{words.loom_name(plan.loom)}, {words.cm(reed)} reed"</span>
    </p>
    <div class="stage">
      <div class="warp" style.width="{percent(on_loom.units, span)}%"><Cloth plan={plan}/></div>
      <div class="reed" style.width="{percent(reed.units, span)}%"></div>
    </div>
    <p class="dimension finished-width" style.width="{percent(finished.units, span)}%">
      <span>"{words.cm(finished)} finished"</span>
    </p>
  </div>
}

view Cloth(plan: Plan) {
  colors = plan.order.colors
  ends = plan.warp.ends()
  kept = 1.0 - F64(plan.order.width_shrinkage.units) / 1000.0
  bands = shapes.runs(plan.warp.yarns)

  <svg
    viewBox="0 0 {max(ends, 1)} 100"
    preserveAspectRatio="none"
    role="img"
    aria-label="The stripes across the whole width"
  >
    for position, yarn in colors.yarns key position {
      own = bands.filter(band => band.value == position)
      outlines = own.map(band => shapes.tapered_band(band.from, band.to, ends, kept))

      <path class="bands" fill={yarn.color} d={outlines.join("")}/>
    }
    // To scale, a mark can be far less than a pixel wide. So it also gets a line down its middle.
    for side, middle in mark_middles(plan) key side {
      <path
        class="mark-line"
        stroke={colors.yarns[plan.warp.yarns[middle]].color}
        d={shapes.tapered_band(middle, middle, ends, kept)}
      />
    }
    // The weft tints the part that has been woven.
    <path
      class="weft"
      fill={colors.yarns[colors.weft].color}
      d={shapes.tapered_band(0, ends, ends, kept)}
    />
  </svg>
}

// The middle end of the mark, in each selvedge that has one.
fn mark_middles(plan: Plan) -> List<Size> {
  mark = selvedges.mark_place(plan.order)
  if mark.ends() == 0 { return [] }
  middle = (mark.from + mark.to) / 2
  if selvedges.is_mirrored(plan.order) { [middle, plan.warp.ends() - 1 - middle] } else { [middle] }
}
