// The simulated drive in a disk that can sleep. Energy is what a drive uses beyond what it would
// asleep, in millijoules, which are watts times milliseconds.

pub type IdleSeconds = Int where 4 <= it <= 86_400
pub type Joules = Int where 0 <= it <= 1_000_000
pub type Watts = Int where 0 <= it <= 1_000
pub type Speed = Int where 1 <= it <= 100_000

// A drive takes `wake_joules` to start, and then `running_watts` until it's been unused for
// `idle_seconds`.
pub data Model {
  idle_seconds: IdleSeconds,
  wake_joules: Joules,
  running_watts: Watts,
  megabytes_per_second: Speed = 100,
}

pub fn Model.idle_time(self) -> Duration { Duration.from_seconds(@idle_seconds) }

// If the clock has been set back to before the last use, the drive is taken to be asleep. Otherwise
// a date far in the future would leave it running until then.
pub fn Model.is_running(self, last_used: Moment?, now: Moment) -> Bool {
  last_used is some(last) and last.ms() <= now.ms() < last.ms() + @idle_time().ms()
}

// Returns the energy that a use adds, up to when the drive would next fall asleep.
pub fn Model.cost_of_use(self, last_used: Moment?, now: Moment) -> Int {
  if last_used is some(last) and @is_running(last, now) {
    (now.ms() - last.ms()) * @running_watts
  } else {
    (@wake_joules + @idle_seconds * @running_watts) * 1000
  }
}

// Returns the energy of keeping two drives running while `bytes` are copied between them.
pub fn cost_of_copy(bytes: Size, from: Model, to: Model) -> Int {
  ms = bytes.ceil_div(min(from.megabytes_per_second, to.megabytes_per_second) * 1000)
  ms * (from.running_watts + to.running_watts)
}

// The same for a copy to or from the awake disk, whose speed and energy aren't counted.
pub fn Model.cost_of_shelf_copy(self, bytes: Size) -> Int {
  bytes.ceil_div(@megabytes_per_second * 1000) * @running_watts
}

// `cleanup` is an upload that only fits once deleted files are cleared off a sleeping disk.
pub type Cause = download | upload | cleanup

pub data Wakeups { download: Int = 0, upload: Int = 0, cleanup: Int = 0 }

pub fn Wakeups.total(self) -> Int { @download + @upload + @cleanup }

spec fn Wakeups.count_of(self, cause: Cause) -> Int {
  match cause {
    :download => @download
    :upload => @upload
    :cleanup => @cleanup
  }
}

// `last_used` counts the chores too, and `last_requested` only downloads and uploads.
pub data Drive {
  model: Model,
  last_used: Moment? = none,
  last_requested: Moment? = none,
  wakeups: Wakeups = Wakeups {},
  millijoules: Int = 0,
}

pub fn Drive.is_running(self, now: Moment) -> Bool { @model.is_running(@last_used, now) }

// Tidying restarts a drive's idle time, so it only begins this soon after a request. Otherwise a
// trickle of uploads or deletions would keep the drive running for good.
const tidying_window = 30s

pub fn Drive.may_be_tidied(self, now: Moment) -> Bool {
  @is_running(now) and @last_requested is some(last) and last <= now < last + tidying_window
}

// Uses the drive for a request, and wakes it first if it's asleep.
pub fn Drive.wake(edit self, cause: Cause, now: Moment) {
  // A start is counted once, under its cause, and nothing else is counted.
  claim @is_running(now)
  claim every other: Cause {
    is_counted = other == cause and not (old self).is_running(now)
    @wakeups.count_of(other) == (old @wakeups).count_of(other) + if is_counted { 1 } else { 0 }
  }

  if not @is_running(now) {
    match cause {
      :download => @wakeups.download += 1
      :upload => @wakeups.upload += 1
      :cleanup => @wakeups.cleanup += 1
    }
  }

  @millijoules += @model.cost_of_use(@last_used, now)
  @last_used = now
  @last_requested = now
}

// Uses the drive if it's running. One that has fallen asleep stays so.
pub fn Drive.keep_running(edit self, now: Moment) {
  claim if (old self).is_running(now) { @last_used == now } else { self == old self }

  if not @is_running(now) { return }
  @millijoules += @model.cost_of_use(@last_used, now)
  @last_used = now
}

// Returns true if the drive has fallen asleep, and `note_sleep` hasn't yet been called.
pub fn Drive.has_dozed_off(self, now: Moment) -> Bool {
  @last_used is not none and not @is_running(now)
}

// Forgets the last use of a drive that's asleep. Otherwise it would run again with no wake-up, if
// the clock went back or its idle time were raised.
pub fn Drive.note_sleep(edit self, now: Moment) {
  if @has_dozed_off(now) { @last_used = none }
}
