// The lemmas behind the claim that more lots never leave more demand unmet.
part of expiry

proof fn a_last_lot_never_harms(queue: [Lot], counted: Date, rate: Rate, a: Int, b: Int) {
  require queue.size > 0
  claim is_no_worse(queue, queue[..queue.size - 1], counted, rate, a, b)

  lot = queue[queue.size - 1]
  unmet_grows(
    queue[..queue.size - 1],
    counted,
    rate,
    lot.within(counted, a),
    lot.within(counted, b),
  )
}

// A lot that has less demand to meet has more left for each later day.
proof fn the_same_last_lot(more: [Lot], fewer: [Lot], counted: Date, rate: Rate, a: Int, b: Int) {
  require more.size > 0, fewer.size > 0, a <= b

  spec lot = more[more.size - 1]
  spec ahead = more[..more.size - 1]
  spec others = fewer[..fewer.size - 1]
  spec from = lot.within(counted, a)
  spec to = lot.within(counted, b)

  require fewer[fewer.size - 1] == lot
  require is_no_worse(ahead, others, counted, rate, a, b)
  require is_no_worse(ahead, others, counted, rate, a, from)
  require is_no_worse(ahead, others, counted, rate, lot.wait(counted), to)
  require is_no_worse(ahead, others, counted, rate, from, to)
  require is_no_worse(ahead, others, counted, rate, to, b)

  claim is_no_worse(more, fewer, counted, rate, a, b)

  unmet_grows(ahead, counted, rate, from, to)
}

proof fn a_longer_queue_is_no_worse(
  more: [Lot],
  fewer: [Lot],
  counted: Date,
  rate: Rate,
  a: Int,
  b: Int,
) {
  require is_queue(more), is_queue(fewer), holds_all(more, fewer)
  claim is_no_worse(more, fewer, counted, rate, a, b)
  decreases more.size

  // Taking off the last lot leaves two shorter queues, of which one still holds all of the other.
  queues_line_up(more, fewer)
  if a <= b and more.last() is some(lot) {
    ahead = more[..more.size - 1]
    if fewer.last() == lot {
      others = fewer[..fewer.size - 1]
      (from, to) = (lot.within(counted, a), lot.within(counted, b))
      a_longer_queue_is_no_worse(ahead, others, counted, rate, a, b)
      a_longer_queue_is_no_worse(ahead, others, counted, rate, a, from)
      a_longer_queue_is_no_worse(ahead, others, counted, rate, lot.wait(counted), to)
      a_longer_queue_is_no_worse(ahead, others, counted, rate, from, to)
      a_longer_queue_is_no_worse(ahead, others, counted, rate, to, b)
      the_same_last_lot(more, fewer, counted, rate, a, b)
    } else {
      a_longer_queue_is_no_worse(ahead, fewer, counted, rate, a, b)
      a_last_lot_never_harms(more, counted, rate, a, b)
    }
  }
}

// The longer queue's last lot is either the shorter's last too, or one that it lacks.
proof fn queues_line_up(more: [Lot], fewer: [Lot]) {
  require is_queue(more), is_queue(fewer), holds_all(more, fewer)
  claim if more.last() is some(lot) {
    holds_all(
      more[..more.size - 1],
      if fewer.last() == lot { fewer[..fewer.size - 1] } else { fewer },
    )
  } else {
    fewer.size == 0
  }
}
