import ../rules/plan { Plan }
import ../rules/weaves
import ../words
import ./shapes { percent }

// A bar for each frame, which is full when every heddle has an end.
pub view FrameLoads(plan: Plan) {
  weave_frames = weaves.frames_needed(plan.order.threading)

  <ul class="loads" aria-label="Ends by frame">
    for frame, ends in plan.warp.by_frame key frame {
      heddles = plan.loom.capacity(frame)

      <li class.over={ends > heddles}>
        <span class="frame">
          "Frame {frame + 1}"
          if frame >= weave_frames { <small>" selvedge"</small> }
        </span>
        <span class="track">
          <span class="fill" style.width="{percent(ends, max(ends, heddles))}%"></span>
        </span>
        <span class="load"><b>{words.grouped(ends)}</b> " of {words.grouped(heddles)}"</span>
      </li>
    }
    <li class="total">
      <span>"All frames"</span>
      <span class="load"><b>{words.ends(plan.warp.by_frame.sum())}</b></span>
    </li>
  </ul>
}
