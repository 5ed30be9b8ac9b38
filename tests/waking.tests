import ./helpers { handle_all, running_guest }

test "an arrival wakes a sleeping guest once" {
  var guest = running_guest([5, 0])
  expect guest.halt()
  expect guest.raise(0) == :woke and guest.state == :runnable
  expect guest.raise(1) == :held
  guest.resume()
  expect handle_all(edit guest) == [1, 0]
}

test "a masked line doesn't wake its guest until it's unmasked" {
  var guest = running_guest([0])
  guest.mask(0)
  expect guest.halt()
  expect guest.raise(0) == :held and guest.state == :asleep
  expect guest.unmask(0) == :woke
}

test "unmasking a line that isn't pending wakes nobody" {
  var guest = running_guest([0])
  guest.mask(0)
  expect guest.halt()
  expect guest.unmask(0) == :held and guest.state == :asleep
}

test "a line that the priority limit holds back doesn't wake its guest" {
  var guest = running_guest([10, 9])
  guest.set_priority_limit(10)
  expect guest.halt()
  expect guest.raise(0) == :held
  expect guest.raise(1) == :woke
}

test "a guest that sleeps in a handler wakes only for something more urgent" {
  var guest = running_guest([10, 10, 9])
  guest.raise(1)
  expect guest.acknowledge() == 1
  expect guest.halt()
  expect guest.raise(0) == :held and guest.raise(1) == :held
  expect guest.raise(2) == :woke
}

test "an interrupt that arrives just before a halt keeps the guest awake" {
  var guest = running_guest([0])
  guest.raise(0)
  expect not guest.halt() and guest.state == :running
}

test "a preempted guest comes back to its handler and to what arrived meanwhile" {
  var guest = running_guest([0, 1])
  guest.raise(0)
  expect guest.acknowledge() == 0
  guest.preempt()
  expect guest.raise(1) == :held
  guest.resume()
  expect guest.complete() == 0
  expect handle_all(edit guest) == [1]
}
