// An order set against a loom: its figures, and whatever stops it from being woven there.
import json { Json }
import ./loom { Loom }
import ./measures { Centimeters, Meters }
import ./order { Order }
import ./warp { Warp }
import ./weights { Weight }

pub type Plan { pub readonly order: Order, pub readonly loom: Loom, pub readonly warp: Warp }
  claim identical(@warp, Warp(@order))

pub fn Plan.new(order: Order, loom: Loom) -> Plan { Plan { order, loom, warp: Warp(order) } }

// Only the order and the loom are saved, and the warp is laid out again when they're read.
pub data Saved is Json { order: Order, loom: Loom }

pub Plan is StandIn {
  fn stand_in(self) -> Saved { Saved { order: @order, loom: @loom } }

  fn from_stand_in(take saved: Saved) -> Plan? { Plan(saved.order, saved.loom) }
}

pub fn Plan.width_on_loom(self) -> Centimeters {
  measures.width_on_loom(@warp.ends(), @order.ends_per_cm)
}

// This can differ from the width that was ordered, since ends come in whole numbers.
pub fn Plan.finished_width(self) -> Centimeters {
  measures.finished_width(@warp.ends(), @order.ends_per_cm, @order.width_shrinkage)
}

pub fn Plan.woven_length(self) -> Meters {
  measures.length_on_loom(@order.length, @order.length_shrinkage)
}

pub fn Plan.warp_length(self) -> Meters { Meters.units(@woven_length().units + @loom.waste.units) }

// The weight of each of the order's yarns.
pub fn Plan.weights(self) -> List<Weight> {
  claim result.size == @order.colors.yarns.size

  // No color runs out while the warp is wound. Both lengths are in centimeters.
  claim every yarn, weight in result {
    weight.warp_grams * 10 * @order.colors.yarns[yarn].count.units
      >= @warp.yarns.count(it => it == yarn) * (@woven_length().units + @loom.waste.units)
  }

  // Nor does the weft while it's woven. Both lengths are in thousandths of a centimeter.
  spec weft = @order.colors.weft
  claim result[weft].weft_grams * 10_000 * @order.colors.yarns[weft].count.units
    >= @woven_length().units * @order.picks_per_cm.units * @width_on_loom().units

  List.filled_by(@order.colors.yarns.size, yarn => @weight_of(yarn))
}

fn Plan.weight_of(self, yarn: Size) -> Weight {
  count = @order.colors.yarns[yarn].count
  weft_grams = if yarn == @order.colors.weft {
    weights.weft_grams(@width_on_loom(), @woven_length(), @order.picks_per_cm, count)
  } else {
    0
  }

  Weight { warp_grams: weights.warp_grams(@warp.by_yarn[yarn], @warp_length(), count), weft_grams }
}

pub fn Plan.warp_grams(self) -> Int { @weights().sum(weight => weight.warp_grams) }

pub fn Plan.overloaded_frames(self) -> List<Size> {
  claim result.is_empty() == every frame, ends in @warp.by_frame { ends <= @loom.capacity(frame) }

  var overloaded = List<Size>()
  for frame, ends in @warp.by_frame {
    if ends > @loom.capacity(frame) { overloaded.push(frame) }
  }

  overloaded
}

// The things that an order has to pass before it gets a ticket.
pub table Check | label: Str {
  pattern       | "Pattern"
  reed          | "Reed"
  frames        | "Frames"
  heddles       | "Heddles"
  beam          | "Beam"
}

pub fn Plan.passes(self, check: Check) -> Bool {
  match check {
    :pattern => @warp.stripes.ends() > 0
    :reed => @width_on_loom() <= @loom.reed_width
    :frames => @warp.by_frame.size <= @loom.heddles.size
    :heddles => @overloaded_frames().is_empty()
    :beam => @warp_grams() <= @loom.beam_grams()
  }
}

// What it means for a loom to take a warp, said in terms of its threads and not of their counts.
pub spec fn is_within_loom(plan: Plan) -> Bool {
  (order, loom, warp) = (plan.order, plan.loom, plan.warp)
  warp.yarns.size * 1000 <= loom.reed_width.units * order.ends_per_cm.units
    and every frame in warp.frames {
      frame < loom.heddles.size and warp.frames.count(it => it == frame) <= loom.heddles[frame]
    }
    and plan.weights().sum(weight => weight.warp_grams) <= loom.beam_kg.units * 100
}

pub fn Plan.fits(self) -> Bool {
  claim result
    == (is_within_loom(self)
      and @warp.stripes.ends() > 0
      and @warp.by_frame.size <= @loom.heddles.size)

  @passes(:pattern) and @passes(:reed) and @passes(:frames) and @passes(:heddles) and @passes(:beam)
}
