import ./samples { color, mm, portrait, print_of }

fn on_white() -> Sitting { Sitting { photo: portrait, background: color("white") } }

fn order(label: Str, framing: Framing, colors: [Str] = []) -> Order {
  backgrounds = terms.Backgrounds.of(colors.map(name => color(name)))
  Order { label, needs: Needs { framing, backgrounds } }
}

fn crop_labels(plan: Plan) -> List<Text> {
  plan.crops.map(shared => shared.orders.map(order => order.label).join(" "))
}

fn retake_labels(plan: Plan) -> List<Text> {
  plan.retakes.map(again => {
    "{again.background}: {again.refusals.map(refusal => refusal.order.label).join(" ")}"
  })
}

test "orders are grouped into the fewest sets of prints" {
  plan = make(on_white(), [
    order("a", print_of(35, 45, mm(28, 32))),
    order("b", print_of(35, 45, mm(31, 35))),
    order("c", print_of(35, 45, mm(28, 29))),
    order("d", print_of(35, 45, mm(34, 35))),
  ])
  expect crop_labels(plan) == ["a c", "b d"] and plan.retakes.is_empty()
}

test "any number of orders can share one set of prints" {
  orders = List.filled_by(12, at => order("{at}", print_of(35, 45, mm(20 + at, 34))))
  expect make(on_white(), orders).crops.map(shared => shared.orders) == [orders]
}

test "sizes of the same shape share a crop, but never at the cost of another set of prints" {
  plan = make(on_white(), [
    order("large", print_of(50, 50, mm(25, 30))),
    order("tolerant", print_of(40, 40, mm(20, 30))),
    order("strict", print_of(40, 40, mm(28, 30))),
    order("double", print_of(100, 100, mm(50, 60))),
  ])
  expect crop_labels(plan) == ["large double", "tolerant strict"]
}

test "other backgrounds take the fewest photographs, and keep the current one if they can" {
  passport = print_of(35, 45, mm(32, 36))
  plan = make(on_white(), [
    order("a", passport, ["cream", "grey"]),
    order("b", passport, ["blue", "white"]),
    order("c", passport, ["blue", "grey"]),
    order("d", Framing { ..passport, min_dpi: 5000 }, ["red", "white"]),
  ])
  expect crop_labels(plan) == ["b"]
  expect retake_labels(plan) == ["grey: a c", "white: d"]
  expect plan.retakes.map(again => again.refusals[0].flaws) == [[], [:too_few_pixels]]
}

test "no orders make an empty plan" {
  expect make(on_white(), []) == Plan { crops: [], retakes: [] }
}

type Head = Int where 10 <= it <= 36
type Color = white | grey | blue
data Wish { is_square: Bool, is_doubled: Bool, head: Head, colors: List<Color> }

test "every order is in the plan once, and a retake's background suits it" (wishes: List<Wish>) {
  var orders = List<Order>()
  for at, wish in wishes.first_items(8) {
    scale = if wish.is_doubled { 2 } else { 1 }
    width = if wish.is_square { 45 } else { 35 }
    head = mm(wish.head * scale, (wish.head + 4) * scale)
    colors = wish.colors.map(choice => choice.name)
    orders.push(order("{at}", print_of(width * scale, 45 * scale, head), colors))
  }

  small = Photo { width: 200, height: 300, center: 100, crown: 75, eyes: 115, chin: 160 }
  plan = make(Sitting { ..on_white(), photo: small }, orders)
  var placed = plan.crops.flat_map(shared => shared.orders)
  for again in plan.retakes {
    for refusal in again.refusals {
      expect refusal.order.needs.accepts(again.background)
      placed.push(refusal.order)
    }
  }

  expect placed.sorted_by(order => order.label) == orders
}
