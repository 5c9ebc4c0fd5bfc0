// Decides which applications share a crop, and which need another photograph.
part proofs/plan

import ./crop { Crop, Photo }
import ./framing { Framing }
import ./grouping
import ./prints { Print }
import ./reconcile { Needs }
import ./retake { Flaw }
import ./terms { Background, Terms }

pub data Sitting { photo: Photo, background: Background }
  where photo.width <= retake.max_side and photo.height <= retake.max_side

// Prints for one application, or for one source's side of a contradiction.
pub data Order { label: Text, needs: Needs }

// Those of the orders that have the same size of print can share prints too.
pub data SharedCrop { crop: Crop, orders: List<Order> }

// With no `flaws`, only the background is wrong.
pub data Refusal { order: Order, flaws: List<Flaw> }

// One more photograph, against a background that all of its orders accept.
pub data Retake { background: Background, refusals: List<Refusal> }

pub data Plan { crops: List<SharedCrop>, retakes: List<Retake> }

spec fn accepts(order: Order, background: Background) -> Bool {
  if order.needs.backgrounds is some(allowed) { background.is_among(allowed) }
}

spec fn serves(area: Crop, sitting: Sitting, order: Order) -> Bool {
  crop.is_inside(area, sitting.photo)
    and crop.is_centered(area, sitting.photo)
    and crop.meets(area, sitting.photo, order.needs.framing)
    and accepts(order, sitting.background)
}

spec fn is_hopeless(sitting: Sitting, order: Order) -> Bool {
  opaque
  every area: Crop { not serves(area, sitting, order) }
}

spec fn times_cropped(crops: [SharedCrop], order: Order) -> Int {
  crops.sum(shared => shared.orders.count_of(order))
}

spec fn times_refused(retakes: [Retake], order: Order) -> Int {
  retakes.sum(again => again.refusals.count(refusal => refusal.order == order))
}

fn crop_for(sitting: Sitting, orders: [Order]) -> Crop? {
  require orders.size > 0
  claim if result is some(found) {
    every order in orders { serves(found, sitting, order) }
  }

  if not orders.all(order => order.needs.accepts(sitting.background)) { return none }
  crop.find(sitting.photo, orders.map(order => order.needs.framing))
}

// Returns none if this photograph will do.
fn refusal_of(sitting: Sitting, order: Order) -> Refusal? {
  claim if result is some(refusal) { refusal.order == order and is_hopeless(sitting, order) }

  if crop.find(sitting.photo, [order.needs.framing]) is none {
    return Refusal { order, flaws: retake.flaws(sitting.photo, order.needs.framing) }
  }

  if order.needs.accepts(sitting.background) { none } else { Refusal { order, flaws: [] } }
}

// Prints cost money and crops don't, so this first makes the fewest sets of prints of each size,
// and only then lets sets of different sizes share a crop.
fn group_orders(sitting: Sitting, orders: [Order]) -> List<List<Order>> {
  claim every order: Order { times_in(result, order) == orders.count_of(order) }

  var print_sets = List<List<Order>>()
  by_size = orders.group_by(order => order.needs.framing.print)
  for print, same_size in by_size {
    invariant every order: Order {
      times_in(print_sets, order)
        == if _rest.has(order.needs.framing.print) { 0 } else { orders.count_of(order) }
    }

    sets = grouping.fewest_groups(same_size, group => crop_for(sitting, group) is not none)
    proof groups_keep_counts(sets, same_size)
    proof filter_keeps_counts(orders, print)
    print_sets.append(sets)
  }

  merged = grouping.fewest_groups(
    print_sets,
    sets => crop_for(sitting, sets.flat_map(set => set)) is not none,
  )
  proof merging_keeps_counts(merged, print_sets)
  merged.map(sets => sets.flat_map(set => set))
}

// Prefers the background that's already up.
fn shared_background(current: Background, refusals: [Refusal]) -> Background? {
  claim if result is some(color) {
    every refusal in refusals { accepts(refusal.order, color) }
  }

  var candidates: List<Background> = [current]
  for refusal in refusals {
    if refusal.order.needs.backgrounds is some(allowed) { candidates.extend(allowed) }
  }

  candidates.first_where(color => refusals.all(refusal => refusal.order.needs.accepts(color)))
}

fn group_refusals(current: Background, refusals: [Refusal]) -> List<Retake> {
  claim every again in result {
    every refusal in again.refusals {
      refusals.has(refusal) and accepts(refusal.order, again.background)
    }
  }

  claim every order: Order {
    times_refused(result, order) == refusals.count(refusal => refusal.order == order)
  }

  groups = grouping.fewest_groups(refusals, group => shared_background(current, group) is not none)
  proof groups_keep_refusals(groups, refusals)
  groups.map(group => Retake {
    background: shared_background(current, group) else panic("a group shares a background"),
    refusals: group,
  })
}

pub fn make(sitting: Sitting, orders: [Order]) -> Plan {
  claim every shared in result.crops {
    every order in shared.orders { serves(shared.crop, sitting, order) }
  }

  // Nobody sits again if this photograph would have done.
  claim every again in result.retakes {
    every refusal in again.refusals { is_hopeless(sitting, refusal.order) }
  }

  // Nor against a background that would be refused in its turn.
  claim every again in result.retakes {
    every refusal in again.refusals { accepts(refusal.order, again.background) }
  }

  // No order is left out, repeated or made up.
  claim every order: Order {
    times_cropped(result.crops, order) + times_refused(result.retakes, order)
      == orders.count_of(order)
  }

  var usable = List<Order>(), refusals = List<Refusal>()
  for at, order in orders {
    invariant every other: Order {
      usable.count_of(other) + refusals.count(refusal => refusal.order == other)
        == orders[..at].count_of(other)
    }

    invariant every refusal in refusals { is_hopeless(sitting, refusal.order) }

    if refusal_of(sitting, order) is some(refusal) {
      refusals.push(refusal)
    } else {
      usable.push(order)
    }
  }

  var crops = List<SharedCrop>()
  groups = group_orders(sitting, usable)
  for at, group in groups {
    invariant every order: Order { times_cropped(crops, order) == times_in(groups[..at], order) }

    found = crop_for(sitting, group) else panic("a group shares a crop")
    crops.push(SharedCrop { crop: found, orders: group })
  }

  Plan { crops, retakes: group_refusals(sitting.background, refusals) }
}

// ## From the sources to the plan

spec fn passes(print: Print, sitting: Sitting, general: Terms, center: Terms) -> Bool {
  print.photo == sitting.photo
    and print.background == sitting.background
    and crop.is_inside(print.area, sitting.photo)
    and crop.is_centered(print.area, sitting.photo)
    and print.obeys(general)
    and print.obeys(center)
}

// Whatever else is ordered, a crop that's planned for an application obeys both of its sources.
pub proof fn planned_crop_passes(
  sitting: Sitting,
  orders: [Order],
  order: Order,
  general: Terms,
  center: Terms,
  shared: SharedCrop,
) {
  require reconcile.reconcile(general, center, sitting.photo.proportions()) == :agreed(order.needs)
  require make(sitting, orders).crops.has(shared), shared.orders.has(order)

  spec print = Print {
    photo: sitting.photo,
    background: sitting.background,
    area: shared.crop,
    size: order.needs.framing.print,
  }

  claim passes(print, sitting, general, center)

  reconcile.agreed_needs_are_exact(general, center, order.needs, print)
}

// If any print from this photograph would obey both, the application gets a crop and no retake.
pub proof fn usable_photograph_is_cropped(
  sitting: Sitting,
  orders: [Order],
  order: Order,
  general: Terms,
  center: Terms,
  print: Print,
) {
  require reconcile.reconcile(general, center, sitting.photo.proportions()) == :agreed(order.needs)
  require orders.has(order), passes(print, sitting, general, center)
  claim if make(sitting, orders) returns answer {
    times_cropped(answer.crops, order) > 0 and times_refused(answer.retakes, order) == 0
  }

  reconcile.agreed_needs_are_exact(general, center, order.needs, print)
  prove not is_hopeless(sitting, order)
}
