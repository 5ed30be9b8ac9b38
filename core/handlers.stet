// The handlers that a guest is in, each more urgent than the one that it interrupted.
import ./bitmaps { Rank }
import ./lines { Priority }

pub data Handler { rank: Rank, priority: Priority }

pub type Handlers { stack: List<Handler>, depth: Size = 0 } where depth <= stack.size
  claim every inner in 0..@depth {
    every outer in 0..inner { @stack[inner].priority < @stack[outer].priority }
  }

// They can't nest deeper than there are lines, or priorities.
pub fn Handlers.new(line_count: Size) -> Handlers {
  claim result.entered() == [] and result.capacity() == min(line_count, 256)

  Handlers { stack: List.filled(min(line_count, 256), Handler { rank: 0, priority: 0 }) }
}

pub fn Handlers.yield_to(self, priority: Priority) -> Bool {
  claim result == every handler in @entered() { priority < handler.priority }

  @depth == 0 or priority < @stack[@depth - 1].priority
}

internal fn Handlers.enter(edit self, rank: Rank, priority: Priority) {
  require @yield_to(priority) and @depth < @stack.size

  claim @entered() == (old self).entered() + [Handler { rank, priority }]

  @stack[@depth] = Handler { rank, priority }
  @depth += 1
}

// Leaves the innermost handler, if there is one.
pub fn Handlers.leave(edit self) -> Rank? {
  spec before = (old self).entered()

  claim result == before.last()?.rank and @entered() == before[..max(before.size - 1, 0)]

  if @depth == 0 { return none }
  @depth -= 1
  @stack[@depth].rank
}

// The innermost is last.
pub spec fn Handlers.entered(self) -> [Handler] { @stack[..@depth] }

pub spec fn Handlers.capacity(self) -> Int { @stack.size }
