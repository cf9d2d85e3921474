// The order that's being worked on and the mill's looms, which are kept in the browser.
import json { Json }
import storage
import ./rules/colorway { Colorway }
import ./rules/loom { Loom }
import ./rules/order { Order }
import ./rules/plan { Plan }
import ./samples

pub data Desk is Json { order: Order, looms: List<Loom>, chosen_loom: Size }
  where chosen_loom < looms.size

live saved =
  storage.slot("desk", Desk { order: samples.blazer(), looms: samples.looms(), chosen_loom: 0 })

pub live order = @saved.value.order
pub live looms = @saved.value.looms
pub live chosen_loom = @saved.value.chosen_loom
pub live plan = Plan(@order, @looms[@chosen_loom])

fn change(make_change: pure fn(edit Desk)) { @saved.change(desk => make_change(edit desk)) }

pub fn change_order(make_change: pure fn(edit Order)) {
  change(desk => make_change(edit desk.order))
}

pub fn change_colors(make_change: pure fn(edit Colorway)) {
  change(desk => make_change(edit desk.order.colors))
}

pub fn choose_loom(position: Size) {
  change(desk => if position < desk.looms.size { desk.chosen_loom = position })
}

pub fn set_loom(position: Size, loom: Loom) {
  change(desk => if position < desk.looms.size { desk.looms[position] = loom })
}
