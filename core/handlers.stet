// The handlers that a guest is in, each more urgent than the one that it interrupted.
import ./bitmaps { Rank }
import ./lines { Priority }

data Handler { rank: Rank, priority: Priority }

pub type Handlers { stack: List<Handler>, depth: Size = 0 } where depth <= stack.size

// They can't nest deeper than there are lines, or priorities.
pub fn Handlers.new(line_count: Size) -> Handlers {
  Handlers { stack: List.filled(min(line_count, 256), Handler { rank: 0, priority: 0 }) }
}

pub fn Handlers.yield_to(self, priority: Priority) -> Bool {
  @depth == 0 or priority < @stack[@depth - 1].priority
}

pub fn Handlers.enter(edit self, rank: Rank, priority: Priority) {
  @stack[@depth] = Handler { rank, priority }
  @depth += 1
}

// Leaves the innermost handler, if there is one.
pub fn Handlers.leave(edit self) -> Rank? {
  if @depth == 0 { return none }
  @depth -= 1
  @stack[@depth].rank
}
