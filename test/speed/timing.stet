// What the checks of speed share.
import unix { Process }

// A busy machine only makes a run slower, so a braid is judged by the best of this many.
pub const tries = 5

pub data TooSlow {}

// Unlike the clock, this leaves out any time that other programs had the core.
pub fn cpu_time() -> Duration {
  :ok(user, kernel, _) = Process.resource_usage() else panic("a process can read its own time")
  1us * (user + kernel)
}
