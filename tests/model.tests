// A slow and obvious interrupt controller, with no slots, bitmaps or ranks. It calls nothing of the
// package's. A guest mustn't be able to tell the two apart.
import virq { Config, Refusal, State, TickCounts, TimerSetting }

// A line's number is taken modulo the number of lines.
pub type Step =
  | raise(u8)
  | lower(u8)
  | mask(u8)
  | unmask(u8)
  | wait(u8)
  | switch  // Preempts a running guest, or resumes a runnable one.
  | acknowledge
  | complete
  | limit(Int)
  | halt
  | period(i8)
  | one_shot(i8)  // It's for this long after now.
  | stop

pub data Model {
  config: Config,
  state: State = :runnable,
  now: Int,
  limit: Int = 256,
  signaled: Set<Int> = Set(),  // The edges that haven't been taken, and the asserted lines.
  masked: Set<Int> = Set(),
  handlers: List<Int> = [],  // The innermost is last.
  ticks: TickCounts = TickCounts {},
  clock: Int = 0,
  last_tick: Int? = none,
  spacing_start: Int? = none,  // It's multiplied by the rate, so that it keeps its fraction.
  setting: TimerSetting?,
  period: Int,    // The latest.
  part: Int = 0,  // How much of a period has passed.
  merged_time: Int = 0,
  time_periodic: Int = 0,
}

pub fn Model.new(config: Config) -> Model {
  timer = config.timer else return Model { config, now: config.start, setting: none, period: 0 }
  setting: TimerSetting = if timer.starts_stopped { :stopped } else { :periodic(timer.period) }
  Model { config, now: config.start, setting, period: timer.period }
}

pub fn Model.line(self, n: u8) -> Int { Int(n) % @config.lines.size }

pub fn Model.is_level(self, line: Int) -> Bool { @config.lines[line].trigger == :level }

// The most urgent line has the least.
pub fn Model.urgency(self, line: Int) -> (Int, Int) { (@priority(line), line) }

pub fn Model.is_timer(self, line: Int) -> Bool { @config.timer?.line == line }

pub fn Model.is_pending(self, line: Int) -> Bool {
  timer = @config.timer else return @signaled.has(line)
  if line != timer.line { return @signaled.has(line) }
  if @setting == :stopped { return false }
  if @setting is some(:one_shot(time)) { return @now >= time }
  if timer.policy is :repay(gap) and @last_tick is some(last) and @now - last < gap { return false }
  if timer.catch_up_rate is some(rate) and @spacing_start is some(start) {
    if @now < (start + @period * 100) / rate { return false }
  }

  @ticks.owed > 0
}

// The lines that are being handled or are waiting to be, most urgent first.
pub fn Model.outstanding(self) -> List<Int> {
  List
    .filled_by(@config.lines.size, line => Int(line))
    .filter(line => @handlers.has(line) or (@is_pending(line) and not @masked.has(line)))
    .sorted_by(line => @urgency(line))
}

pub fn Model.takeable(self) -> Int? {
  @outstanding()
    .filter(line => {
      @priority(line) < @limit and @handlers.all(handler => @priority(line) < @priority(handler))
    })
    .first()
    .map(line => line)
}

pub fn Model.acknowledge(edit self) -> Int? {
  line = try @takeable()
  @handlers.push(line)
  if not @is_level(line) { _ = @signaled.swap_remove(line) }
  if @is_timer(line) and @setting is some(:one_shot(_)) {
    @setting = :stopped
  } else if @is_timer(line) {
    @ticks.owed -= 1
    @ticks.delivered += 1
    @clock += @period
    @last_tick = @now
    if @config.timer?.catch_up_rate is some(rate) {
      @spacing_start = match @spacing_start {
        some(start) => max(start + @period * 100, @now * rate - @period * 100)
        none => @now * rate
      }
    }
  }

  line
}

pub fn Model.lower(edit self, line: Int) {
  if @is_level(line) { _ = @signaled.swap_remove(line) }
}

pub fn Model.pass_nanosecond(edit self) {
  @now += 1
  if @setting is not some(:periodic(_)) { return }
  @time_periodic += 1
  @count_nanosecond()
}

fn Model.count_nanosecond(edit self) {
  @part += 1
  if @part < @period { return }
  @part = 0
  if @config.timer?.policy == :merge and @ticks.owed == 1 {
    @ticks.merged += 1
    @merged_time += @period
  } else {
    @ticks.owed += 1
  }

  @ticks.elapsed += 1
}

pub fn Model.lag(self) -> Int { @ticks.owed * @period + @merged_time }

// The setting that a step would give the timer now.
pub fn Model.setting_in(self, step: Step) -> TimerSetting? {
  match step {
    :period(period) => :periodic(period)
    :one_shot(delay) => :one_shot(@now + delay)
    :stop => :stopped
    else => none
  }
}

pub fn Model.refusal_of(self, setting: TimerSetting) -> Refusal? {
  if @state != :running { return :wrong_state(@state) }
  timer = @config.timer else return :no_timer
  match setting {
    :periodic(n) if n < 1 => :period_out_of_range(n)
    :periodic(n) if timer.policy is :repay(gap) and n <= gap => :period_within_gap(n)
    :one_shot(n) if n < 0 => :time_out_of_range(n)
    else => none
  }
}

pub fn Model.set_timer(edit self, setting: TimerSetting) {
  @setting = setting
  :periodic(period) = setting else return
  kept = @ticks.owed * @period + @part
  @period = period
  @part = 0
  @ticks.owed = 0
  for _ in 0..kept { @count_nanosecond() }
  @ticks.elapsed = @ticks.delivered + @ticks.owed + @ticks.merged
}

// Finds the next deadline by waiting for it.
pub fn Model.next_deadline(self) -> Int? {
  timer = try @config.timer
  if @is_pending(timer.line) or @masked.has(timer.line) or @setting == :stopped { return none }
  var future = copy self
  while not future.is_pending(timer.line) { future.pass_nanosecond() }
  future.now
}

// Returns whether the guest woke.
pub fn Model.wake_if_needed(edit self) -> Bool {
  if @state != :asleep or @takeable() is none { return false }
  @state = :runnable
  true
}

fn Model.priority(self, line: Int) -> Int { @config.lines[line].priority }
