// The minute that reads go by. A write goes by the time at which it got its turn, and can't be seen
// until it's saved. So a read moves on to a new minute only once the writes from before it are
// over, since one of those may be moving a release that would have begun.
import error
import tasks
import server/http { Request }
import server/marks
import server/rules
import ./spans { Minute }
import ./state { database, State }
import ./times

// After this long, a read stops waiting for the writes, and shows the minute that they're in.
const max_wait = 2s
const retry_delay = 1s

const minute_turned = tasks.Notify.new()
const minute_settled = tasks.Notify.new()

pub locked port Settled = Mark { minute, set }

// Every write from before this minute has been saved or refused.
pub type Mark { at: Minute }

// Call this before any write is in progress.
pub fn Mark.new() -> Mark { Mark { at: clock_minute() } }

fn Mark.minute(self) -> Minute { @at }

fn Mark.set(edit self, minute: Minute) {
  @at = minute
  minute_settled.wake_all()
}

fn clock_minute() -> Minute { times.minute_of(Clock.now()) }

// Settles each minute as it comes, for as long as the server runs.
pub fn keep_up() {
  while tasks.may_wait() {
    minute = clock_minute()

    // Changes take turns, so one that edits nothing returns once those before it are over. It fails
    // while the store can't tell what became of one.
    database.change(rules.no_caller(), (_, _) => {}) catch _ {
      _ = tasks.sleep(retry_delay)
      continue
    }

    Settled.set(minute)
    time_left = times.moment_of(minute + 1) - Clock.now()
    _ = minute_turned.wait_until(time_left, () => clock_minute() != minute)
  }
}

// Runs `f` on the state, with a minute by which no write can still move what has begun.
pub fn read<T: Copy + Owned>(
  request: Request,
  f: pure fn(State, Minute) -> T fails error.Error allowing marks.Rows,
) -> T {
  if Settled.minute() != clock_minute() {
    minute_turned.wake_all()  // The clock may have jumped.
    _ = minute_settled.wait_until(max_wait, () => Settled.minute() == clock_minute())
  }

  // This has to come before the state, so that the state has every write from before it.
  now = min(Settled.minute(), clock_minute())
  database.read(request, state => f(state, now))
}
