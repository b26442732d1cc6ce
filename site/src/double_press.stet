// Makes a double press count as one, even if its first half is stopped. The page only drops the
// rest by itself if the first half called the server.
import calls { CallError }

// Why a press was stopped, and when.
data Stop { reason: CallError, at: MonotonicTime }

// A tap or a key has no count of clicks, so one that comes this soon is part of the same press.
const double_press_time = 500ms

pub helper double_press() {
  var last_stop: Stop? = none

  // Fails with `reason`.
  pub fn stop(reason: CallError) {
    @last_stop = Stop { reason, at: Clock.monotonic() }
    fail reason
  }

  // The rest of a stopped press clears its message, so it has to fail in the same way.
  pub fn check_is_new(click_count: Int) {
    last = @last_stop.take() else return
    if click_count > 1 or Clock.monotonic() - last.at < double_press_time { stop(last.reason) }
  }
}
