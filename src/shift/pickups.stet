// Putting a spilled bag back on its cart. pickup.stet says which bags are in reach.
part of shift

// Puts the nearest bag in reach back on its own cart, if the string is standing still.
pub fn Shift.pick_up(edit self) -> Pickup {
  claim has_tried_pickup(old self, self)
  claim (result is :back_on(_)) == is_pickup_due(old self)
  claim if result is :back_on(gate) { has_picked_up(old self, self, Int(gate)) }

  if @is_over() { return :no_bag }
  if @speed != 0 { return :rolling }
  bag = nearest_bag(@train.tractor, @loads) else return :no_bag
  @loads[Int(bag.gate)].pick_up(bag.index)
  :back_on(bag.gate)
}
