// Why a `Config` or a call is refused, and how that reads.

part of virq

pub type ConfigError =
  | no_timer_line
  | timer_line_not_level
  | gap_too_long
  | rate_with_merging
  | rate_out_of_range

ConfigError is Shown {
  fn text(self) -> Text {
    match self {
      :no_timer_line => "the timer's line isn't one of the guest's lines"
      :timer_line_not_level => "the timer's line has to be a level line"
      :gap_too_long => "the minimum gap has to be shorter than the period, or no tick is made up"
      :rate_with_merging => "a timer that merges its missed ticks can't have a catch-up rate"
      :rate_out_of_range => "a catch-up rate has to be from 101 to 10,000 percent"
    }
  }
}

// Why a call was refused. A call that's refused changes nothing.
pub type Refusal =
  | no_such_line(Int)
  | timer_line
  | wrong_state(State)
  | nothing_active
  | time_went_back
  | limit_out_of_range(Int)
  | no_timer
  | period_out_of_range(Int)
  | period_within_gap(Int)
  | time_out_of_range(Int)

Refusal is Shown {
  fn text(self) -> Text {
    match self {
      :no_such_line(line) => "the guest has no line {line}"
      :timer_line => "only the timer can raise or lower its line"
      :wrong_state(state) => "that can't be done while the guest is {state}"
      :nothing_active => "the guest isn't handling an interrupt"
      :time_went_back => "the guest is already past that time"
      :limit_out_of_range(limit) => "a priority limit runs from 0 to 256, so it can't be {limit}"
      :no_timer => "the guest has no timer"
      :period_out_of_range(period) => "a period runs from 1 to below 2^62, so it can't be {period}"
      :period_within_gap(period) => "a period of {period} isn't longer than the minimum gap"
      :time_out_of_range(time) => "a time runs from 0 to below 2^62, so it can't be {time}"
    }
  }
}
