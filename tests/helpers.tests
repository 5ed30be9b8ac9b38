import virq { Config, Guest, Line, Priority }

pub fn edge_lines(priorities: [Priority]) -> List<Line> {
  priorities.map(priority => Line { priority })
}

pub fn running_guest(priorities: [Priority]) -> Guest {
  var guest = Guest.new(Config { lines: edge_lines(priorities) })
  guest.resume()
  guest
}

// Takes and completes interrupts until there are none left, and returns their lines in order.
pub fn handle_all(edit guest: Guest) -> List<Size> {
  var handled = List<Size>()
  while guest.acknowledge() is not none { handled.push(guest.complete()) }
  handled
}
