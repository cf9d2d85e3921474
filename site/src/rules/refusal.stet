// Why an order can't be issued. A saved ticket only has to fit its loom, since earlier releases
// issued some that would now be refused.
part of plan

pub type Refusal =
  | loose_threading(LoosePick)  // The threading weaves no cloth, at any width.
  | too_narrow                  // The cloth has no room for its pattern.
  | loose_warp(LoosePick)       // The few ends between this warp's selvedges weave no cloth.
  | over_limit(Limit)           // The loom is too small.

// The first of those reasons that holds, which is the one that the page says.
pub fn Plan.refusal(self) -> Refusal? {
  claim (result is none) == is_issuable(self)

  // Each is given only if it's true, and none before it is.
  spec has_room = @warp.stripes.ends() > 0 and keeps_its_design(self)
  claim match result {
    some(:loose_threading(_)) => not threading_weaves_cloth(@order)
    some(:too_narrow) => threading_weaves_cloth(@order) and not has_room
    some(:loose_warp(_)) =>
      threading_weaves_cloth(@order) and has_room and not warp_weaves_cloth(self)
    some(:over_limit(limit)) => threading_weaves_cloth(@order)
      and has_room
      and warp_weaves_cloth(self)
      and not @is_within(limit)
    none => true
  }

  if @order.loose_pick_in_threading() is some(pick) { return :loose_threading(pick) }
  if @is_too_narrow_for_pattern() { return :too_narrow }
  if @loose_pick_in_warp() is some(pick) { return :loose_warp(pick) }
  :over_limit(try @first_exceeded())
}

pub fn Plan.can_be_issued(self) -> Bool { @refusal() is none }

// There's no room for any stripes, or else for the whole repeat that symmetrical ones need.
pub fn Plan.is_too_narrow_for_pattern(self) -> Bool {
  not @has_stripes() or (@order.colors.is_symmetrical and @warp.stripes.whole == 0)
}

// A narrow warp has only a part of its threading between its selvedges.
fn Plan.loose_pick_in_warp(self) -> LoosePick? {
  require @has_stripes()
  claim (result is none) == warp_weaves_cloth(self)

  edge = @order.selvedge_ends
  @order.weave.loose_pick(@warp.frames[edge..@warp.frames.size - edge])
}

// All that's asked of a new ticket. This and the rest are for claims, and none of them runs.
pub spec fn is_issuable(plan: Plan) -> Bool {
  plan.fits()
    and threading_weaves_cloth(plan.order)
    and warp_weaves_cloth(plan)
    and keeps_its_design(plan)
}

// Each pick goes under some of the ends that the warp has between its selvedges, and over others.
pub spec fn warp_weaves_cloth(plan: Plan) -> Bool {
  (edge, frames) = (plan.order.selvedge_ends, plan.warp.frames)
  2 * edge <= frames.size and binds_every_pick(plan.order.weave, frames[edge..frames.size - edge])
}

// Symmetrical stripes have a whole repeat in the cloth, so what's at their edges never meets itself
// in place of their middle.
spec fn keeps_its_design(plan: Plan) -> Bool {
  not plan.order.colors.is_symmetrical or plan.warp.stripes.whole > 0
}
