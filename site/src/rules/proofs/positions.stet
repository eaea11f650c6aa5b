// The search knows a request by its position. What it proves of those holds of the requests too.
part of packing

// A request from another week is past the end.
spec fn Problem.position(self, request: Request) -> Size {
  opaque

  claim result <= @requests.size
  claim every at, other in @requests { (other == request) == (result == at) }

  prove every later, other in @requests {
    every earlier in 0..later { @requests[earlier] != other }
  } by {
    if @requests[earlier] == other { count_of_repeated(@requests, earlier, later) }
  }

  @requests.find(request) else @requests.size
}

proof fn Problem.counting(self, order: [Size], requests: [Request]) {
  require order.size == requests.size
  require every at, batch in order { batch < @requests.size and requests[at] == @requests[batch] }
  claim every request: Request {
    requests.count_of(request) == order.count_of(@position(request))
  }

  if order.size > 0 {
    @counting(order[..order.size - 1], requests[..order.size - 1])
  }
}

proof fn joining(orders: [Order], batch: Size) {
  claim orders.flat_map(order => order).count_of(batch) == times_in(orders, batch)

  if orders.size > 0 { joining(orders[..orders.size - 1], batch) }
}
