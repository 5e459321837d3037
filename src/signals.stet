// Ctrl-C, a hang-up and SIGTERM. A signal hurries each step of a call, and ends the program only
// once the call has its report.
import sockets
import tasks
import unix { SignalKind }
import ./exit { Status }

const watched: List<SignalKind> = [:int, :term, :hup]

// After a signal, this is how long the case's save gets, and then the report's write.
const grace = 5s

// SIGTERM ends the program after this long, whatever it's waiting for. That allows for both of
// those steps, and then for the 5 s that follow `begin_exit`.
const sigterm_limit = grace * 2 + 5s

// Listens for the first signal. Any more change nothing.
pub type Watch { queue: read sockets.SignalQueue, first: SignalKind? = none }

// `until_signal` kills the program at a second Ctrl-C, or when its time is up, so here it's only a
// last resort for SIGTERM.
pub fn watching(call: fn(edit Watch) -> Status) -> Status {
  (status, terminated) = sockets.until_signal([:term], sigterm_limit, () => {
    tasks.uncanceled(forever, () => sockets.receive_signals(heeded(), queue => {
      var watch = Watch { queue }
      ending = call(edit watch)
      watch.begin_exit()
      ending
    }))
  })

  if terminated is some(signal) { Signals.exit_with_signal(signal) }
  status
}

// A queue would also catch a signal that was ignored at startup, as Ctrl-C is after a script's `&`.
fn heeded() -> List<SignalKind> {
  :held(level, caught) = Signals.catch(watched, mutes: true, ms: 0) else return watched
  _ = Signals.release(level, failed: false)
  caught
}

// Runs the step, and cancels it as soon as a signal has come.
pub fn Watch.until_signal<R: Owned>(edit self, step: fn() -> R) -> R { @allow(0s, step) }

// Runs the step, and cancels it once it has gone on for `grace` after a signal.
pub fn Watch.with_grace<R: Owned>(edit self, step: fn() -> R) -> R { @allow(grace, step) }

fn Watch.allow<R: Owned>(edit self, after_signal: Duration, step: fn() -> R) -> R {
  (result, first) = tasks.race(step, () => {
    signal = @first else @queue.next()
    _ = tasks.sleep(after_signal)
    signal
  })

  @first = first
  result
}

// If a signal has come, the program will end by it, and within 5 s even if it's stuck.
pub fn Watch.begin_exit(edit self) {
  @first = @first else @queue.next(wait: 0s)
  if @first is some(signal) { Signals.exit_with_signal(signal) }
}

// Leaves the watched signals to the watch. A library that caught one, as a terminal's prompt does,
// would hide it from the watch, and kill the program 5 s later. It may still mute one, so that
// Ctrl-C in the editor is the editor's.
pub data LeftToWatch {}

pub LeftToWatch is Signals {
  forward open_queue, release, received, exit_with_signal

  fn catch(self, these: [SignalKind], mutes: Bool, ms: Int) -> Signals.catch {
    Signals.catch(these.filter(signal => mutes or not watched.has(signal)), mutes, ms)
  }
}
