// An order set against a loom: its figures, and whether it fits there.
import json { Json }
import ./loom { Loom }
import ./measures { Centimeters, Meters }
import ./order { Order, threading_weaves_cloth }
import ./warp { Warp }
import ./weaves { LoosePick, binds_every_pick }
import ./weights { Weight }

part refusal

pub type Plan { pub readonly order: Order, pub readonly loom: Loom, pub readonly warp: Warp }
  claim identical(@warp, Warp(@order))

pub fn Plan.new(order: Order, loom: Loom) -> Plan {
  claim identical(result.order, order) and identical(result.loom, loom)

  Plan { order, loom, warp: Warp(order) }
}

// Only the order and the loom are saved, and the warp is laid out again when they're read. An
// earlier release would skip an order's borders or its mark, show another cloth and then save that.
// So such an order goes by a name that it can't read, and it sets the ticket aside, whole.
pub data Saved is Json {
  order: Order? = none,
  bordered_order: Order? = none,
  marked_order: Order? = none,  // It may have borders too.
  loom: Loom,
}

pub Plan is StandIn {
  fn stand_in(self) -> Saved {
    if @order.colors.mark is not none {
      Saved { marked_order: @order, loom: @loom }
    } else if @order.colors.borders is none {
      Saved { order: @order, loom: @loom }
    } else {
      Saved { bordered_order: @order, loom: @loom }
    }
  }

  fn from_stand_in(take saved: Saved) -> Plan? {
    Plan(saved.order else saved.bordered_order else try saved.marked_order, saved.loom)
  }
}

// What's saved of a plan is enough to make the same one again.
pub proof fn saving_loses_nothing(plan: Plan) { claim Plan.from_stand_in(plan.stand_in()) == plan }

// `count` is the fewest pieces of this size that come to `needed`.
spec fn is_just_enough(count: Int, size: Int, needed: Int) -> Bool {
  needed <= count * size < needed + size
}

pub fn Plan.width_on_loom(self) -> Centimeters {
  claim is_just_enough(result.units, @order.ends_per_cm.units, @warp.yarns.size * 1000)

  measures.width_on_loom(@warp.ends(), @order.ends_per_cm)
}

// This can differ from the width that was ordered, since ends come in whole numbers.
pub fn Plan.finished_width(self) -> Centimeters {
  spec density = @order.ends_per_cm.units
  spec left = 1000 - @order.width_shrinkage.units
  claim 2 * (result.units * density - @warp.yarns.size * left).abs() <= density

  measures.finished_width(@warp.ends(), @order.ends_per_cm, @order.width_shrinkage)
}

pub fn Plan.woven_length(self) -> Meters {
  // It shrinks in length to what was ordered, and a centimeter less would be short.
  spec left = 1000 - @order.length_shrinkage.units
  claim is_just_enough(result.units, left, @order.length.units * 10_000)

  measures.length_on_loom(@order.length, @order.length_shrinkage)
}

pub fn Plan.warp_length(self) -> Meters {
  claim result.units == @woven_length().units + @loom.waste.units

  Meters.units(@woven_length().units + @loom.waste.units)
}

// The weight of each of the order's yarns.
pub fn Plan.weights(self) -> List<Weight> {
  claim result.size == @order.colors.yarns.size

  // No color runs out while the warp is wound, and none has a gram to spare. Both lengths are in
  // centimeters.
  claim every yarn, weight in result {
    is_just_enough(
      weight.warp_grams,
      10 * @order.colors.yarns[yarn].count.units,
      @warp.yarns.count(it => it == yarn) * (@woven_length().units + @loom.waste.units),
    )
  }

  // The same goes for the weft while it's woven. Both lengths are in thousandths of a centimeter.
  spec weft = @order.colors.weft
  claim is_just_enough(
    result[weft].weft_grams,
    10_000 * @order.colors.yarns[weft].count.units,
    @woven_length().units * @order.picks_per_cm.units * @width_on_loom().units,
  )

  // No other yarn is bought for the weft, and none at all if the cloth doesn't use it.
  claim every yarn, weight in result { yarn == weft or weight.weft_grams == 0 }
  claim every yarn, weight in result {
    yarn == weft or @warp.yarns.has(yarn) or weight.grams() == 0
  }

  List.filled_by(@order.colors.yarns.size, yarn => @weight_of(yarn))
}

fn Plan.weight_of(self, yarn: Size) -> Weight {
  count = @order.colors.yarns[yarn].count
  weft_grams = if yarn == @order.colors.weft {
    weights.weft_grams(@width_on_loom(), @woven_length(), @order.picks_per_cm, count)
  } else {
    0
  }

  Weight { warp_grams: weights.warp_grams(@warp.by_yarn[yarn], @warp_length(), count), weft_grams }
}

// The mill never finds a warp too short for the cloth that was ordered, once it has lost the loom's
// waste and the cloth has shrunk.
pub proof fn warp_is_never_short(plan: Plan) {
  spec woven_cm = plan.warp_length().units - plan.loom.waste.units
  claim woven_cm * (1000 - plan.order.length_shrinkage.units) >= plan.order.length.units * 10_000
}

pub fn Plan.warp_grams(self) -> Int { @weights().sum(weight => weight.warp_grams) }

pub fn Plan.overloaded_frames(self) -> List<Size> {
  claim result.is_empty() == every frame, ends in @warp.by_frame { ends <= @loom.capacity(frame) }
  claim every frame, ends in @warp.by_frame { result.has(frame) == (ends > @loom.capacity(frame)) }

  var overloaded = List<Size>()
  for frame, ends in @warp.by_frame {
    if ends > @loom.capacity(frame) { overloaded.push(frame) }
  }

  overloaded
}

// The parts of a loom that can be too small for a warp.
pub table Limit | label: Str {
  reed          | "Reed"
  frames        | "Frames"
  heddles       | "Heddles"
  beam          | "Beam"
}

pub fn Plan.is_within(self, limit: Limit) -> Bool {
  match limit {
    :reed => @width_on_loom() <= @loom.reed_width
    :frames => @warp.by_frame.size <= @loom.heddles.size
    :heddles => @overloaded_frames().is_empty()
    :beam => @warp_grams() <= @loom.beam_grams()
  }
}

pub fn Plan.first_exceeded(self) -> Limit? { Limit.all.first_where(limit => not @is_within(limit)) }

// There are none if the selvedges and any borders fill the whole width.
pub fn Plan.has_stripes(self) -> Bool { @warp.stripes.ends() > 0 }

// What it means for a loom to take a warp, said in terms of its threads and not of their counts.
pub spec fn is_within_loom(plan: Plan) -> Bool {
  (order, loom, warp) = (plan.order, plan.loom, plan.warp)
  warp.yarns.size * 1000 <= loom.reed_width.units * order.ends_per_cm.units
    and every frame in warp.frames {
      frame < loom.heddles.size and warp.frames.count(it => it == frame) <= loom.heddles[frame]
    }
    and plan.weights().sum(weight => weight.warp_grams) <= loom.beam_kg.units * 100
}

pub fn Plan.fits(self) -> Bool {
  claim result
    == (is_within_loom(self)
      and @warp.stripes.ends() > 0
      and @warp.by_frame.size <= @loom.heddles.size)

  @has_stripes() and @first_exceeded() is none
}
