// Stops a form's first press if what it's about has changed while it was open.
import calls { Seen }

// `calls.deciding_on` takes whatever comes with the answer to a save for the person's own change.
// Signing in is a save, so it misses all that happened while they were signed out. This adds that.
//
// `warning` tells them what has changed. If `shown` can change and change back, pass a count of its
// `changes` too, since a page that's signed out doesn't see them go by.
pub helper deciding_on<T: Owned + Copy + Equal>(shown: T, warning: Str, changes: Int = 0) {
  live decision = calls.deciding_on(shown)
  var before_signing_in: (T, Int)? = none

  task remember {
    run while Server.session_ended

    if @before_signing_in is none { @before_signing_in = (shown, changes) }
  }

  // Call this once for each press.
  pub fn seen() -> Seen<T> {
    if @before_signing_in.take() is some(earlier) and earlier != (shown, changes) {
      fail calls.invalid("That wasn't saved. {warning}")
    }

    @decision.seen
  }
}
