// Shares a search's work between two orders for revisiting its nodes.
//
// A call that hung may have taken effect as soon as it started, or just before it was seen. Each
// place that's tried can cost a pass over all the calls after it, so an order that starts from the
// wrong end takes quadratic work. With half of the work each, it costs about twice what the better
// order would.

// The likeliest nodes are those that the agenda would take first: good for longest, and furthest
// on.
pub type Order = oldest | likeliest

// The order keeps its turn until the budget has less than `floor` left.
pub data Turn { order: Order, floor: Size }

// What one order spends past its floor is what the other may then spend.
pub fn next_turn(turn: Turn?, left: Size) -> Turn {
  current = turn else return Turn { order: :oldest, floor: left }
  if left >= current.floor { return current }

  overspent = current.floor - left
  Turn {
    order: if current.order is :oldest { :likeliest } else { :oldest },
    floor: max(left - overspent, 0),
  }
}
