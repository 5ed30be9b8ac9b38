import ./helpers { handle_all, running_guest }

test "the most urgent interrupt comes first, and a tie goes to the lower line" {
  var guest = running_guest([30, 10, 255, 10, 0])
  for line in reverse 0..5 { guest.raise(line) }
  expect handle_all(edit guest) == [4, 1, 3, 0, 2]
}

test "only a more urgent priority interrupts a handler" {
  var guest = running_guest([20, 20, 10])
  guest.raise(1)
  expect guest.acknowledge() == 1
  guest.raise(0)
  expect guest.acknowledge() is none
  guest.raise(2)
  expect guest.acknowledge() == 2
  expect guest.is_active(1) and guest.is_active(2)
  expect guest.complete() == 2
  expect guest.complete() == 1
  expect handle_all(edit guest) == [0]
}

test "handlers nest through all 256 priorities" {
  var guest = running_guest(List.filled_by(300, line => u8(line % 256)))
  for line in reverse 0..256 {
    guest.raise(line)
    expect guest.acknowledge() == line
  }

  guest.raise(256)
  expect guest.acknowledge() is none
  for line in 0..256 { expect guest.complete() == line }
  expect handle_all(edit guest) == [256]
}

test "a backlog of 10,000 lines is delivered in order" {
  priorities = List.filled_by(10_000, line => u8(line * 37 % 256))
  all_lines = List<Size>.filled_by(priorities.size, line => line)
  var guest = running_guest(priorities)
  guest.preempt()
  for line in all_lines { guest.raise(line) }
  guest.resume()
  expect handle_all(edit guest) == all_lines.sorted_by(line => (priorities[line], line))
}

test "edges that arrive before the first is taken are delivered as one" {
  var guest = running_guest([0])
  guest.raise(0)
  guest.raise(0)
  expect handle_all(edit guest) == [0]
}

test "an edge that arrives during its own handler is delivered afterward" {
  var guest = running_guest([0])
  guest.raise(0)
  expect guest.acknowledge() == 0
  guest.raise(0)
  expect guest.acknowledge() is none
  expect guest.complete() == 0
  expect handle_all(edit guest) == [0]
}

test "a masked line stays pending until it's unmasked" {
  var guest = running_guest([0, 1])
  guest.mask(0)
  guest.raise(0)
  guest.raise(1)
  expect handle_all(edit guest) == [1]
  expect guest.is_masked(0) and guest.is_pending(0)
  guest.unmask(0)
  expect handle_all(edit guest) == [0]
}

test "the priority limit holds back its own priority and all that are less urgent" {
  var guest = running_guest([9, 10, 11])
  guest.set_priority_limit(10)
  for line in 0..3 { guest.raise(line) }
  expect handle_all(edit guest) == [0]
  guest.set_priority_limit(256)
  expect handle_all(edit guest) == [1, 2]
}

test "the priority limits at both ends of the range are accepted" {
  var guest = running_guest([255])
  guest.raise(0)
  for limit in [0, 255] {
    guest.set_priority_limit(limit)
    expect guest.acknowledge() is none
  }

  guest.set_priority_limit(256)
  expect guest.acknowledge() == 0
}
