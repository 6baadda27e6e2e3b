// How long an old answer can linger. Times are in seconds since 1970.
import ../dns/record { Ttl }
import ./hours { Hours }

// From 1970 to the year 2200.
pub type Time = Int where 0 <= it <= 7_258_118_400

// A plan's own times can be later than that, by a few of the longest TTLs.
pub type Due = Int where 0 <= it <= 1 << 36

// What's assumed of a list that has no NS records or no SOA record.
pub const unknown_ttl = 86_400

// How the new answers take over from the old.
pub type Handover =
  // The name servers stay, and their records are edited.
  | same_servers
  // The name servers change, and the old host's records are edited to match at the same time.
  | both_hosts
  // The name servers change, and the old host goes on giving its old answers to whoever asks.
  | new_host_only

// TTLs are lowered to `short_ttl` at `start`. The registry tells resolvers which name servers to
// ask for `registry_ttl`, and the old host tells them the same for `name_server_ttl`.
pub data Timing {
  start: Int,
  switch: Int,
  handover: Handover,
  short_ttl: Ttl,
  registry_ttl: Ttl,
  name_server_ttl: Ttl,
  hours: Hours,
} where 0 <= start <= switch <= 1 << 40

// When the last resolver stops asking the old name servers. If those can't be edited, one that was
// sent there just before the switch may be told by them to keep coming back.
pub fn Timing.name_servers_forgotten(self) -> Int {
  claim result >= @switch + @registry_ttl and result >= @switch + @name_server_ttl

  match @handover {
    :same_servers | :both_hosts => @switch + max(@registry_ttl, @name_server_ttl)
    :new_host_only => @switch + @registry_ttl + @name_server_ttl
  }
}

// The last moment at which anyone can be given an old answer.
pub fn Timing.last_old_answer(self) -> Int {
  claim result >= @switch
  claim if @handover is :new_host_only { result >= @switch + @registry_ttl + @name_server_ttl }

  if @handover is :new_host_only { @name_servers_forgotten() } else { @switch }
}

// When a resolver that asks at this time forgets what it was told.
pub spec fn Timing.expiry(self, asked_at: Int, ttl: Int, is_lowered: Bool) -> Int {
  if is_lowered and asked_at > @start and ttl > @short_ttl {
    asked_at + @short_ttl
  } else {
    asked_at + ttl
  }
}

// When the last resolver forgets an old record.
pub fn Timing.forgotten(self, ttl: Ttl, is_lowered: Bool) -> Int {
  // Nobody remembers it for longer,
  claim every asked_at: Int {
    if asked_at <= @last_old_answer() { @expiry(asked_at, ttl, is_lowered) <= result }
  }

  // and somebody could for that long.
  claim result == @expiry(@start, ttl, is_lowered)
    or result == @expiry(@last_old_answer(), ttl, is_lowered)

  @forgotten_after(@last_old_answer(), ttl, is_lowered)
}

// Lowering a TTL doesn't reach those who already have the answer, so a switch that comes soon after
// still has to wait out the old one.
pub fn Timing.forgotten_after(self, last_given: Int, ttl: Ttl, is_lowered: Bool) -> Int {
  if not is_lowered { return last_given + ttl }
  max(@start + ttl, last_given + min(ttl, @short_ttl))
}

// Whether a step other than the switch can be taken at this time.
pub spec fn Timing.allows(self, time: Int) -> Bool { time <= @start or @hours.allows(time) }

// When a step is taken, if it's due at this time and needs no check of its own.
pub fn Timing.step_time(self, due: Int) -> Int {
  claim @is_first(result, due) and (result == due or result % 60 == 0)

  @hours.soonest(due, @start)
}

pub spec fn Timing.is_first(self, time: Int, due: Int) -> Bool {
  due <= time and @allows(time) and every sooner in due..time { not @allows(sooner) }
}

// What's due to be switched off can go at this time, after the last check or a margin after its
// own.
pub spec fn Timing.can_shut_down(self, time: Int, due: Int, margin: Int, last_check: Int) -> Bool {
  due <= time
    and @allows(time)
    and (last_check <= time or any check in due - margin..=time - margin { @allows(check) })
}

pub spec fn Timing.is_first_shutdown(
  self,
  time: Int,
  due: Int,
  margin: Int,
  last_check: Int,
) -> Bool {
  opaque
  @can_shut_down(time, due, margin, last_check) and every sooner in due..time {
    sooner % 60 != 0 or not @can_shut_down(sooner, due, margin, last_check)
  }
}

// When something is switched off, if it's due to be at this time. Its own check is due a margin
// sooner, and if that's put off, the margin still has to pass. After the last check it needs none.
pub fn Timing.shutdown_time(self, due: Int, margin: Ttl, last_check: Int) -> Int {
  proved require due % 60 == 0 and last_check % 60 == 0 and @allows(last_check)
  claim @is_first_shutdown(result, due, margin, last_check) and result % 60 == 0
  claim due <= result and if @hours is :anytime { result == due }

  after_own_check = @step_time(whole_minute(@step_time(due - margin) + margin))
  max(@step_time(due), min(after_own_check, last_check))
}

pub proof fn Timing.shutdowns_keep_order(
  self,
  first: Int,
  first_due: Int,
  second: Int,
  second_due: Int,
  margin: Int,
  last_check: Int,
) {
  require @is_first_shutdown(first, first_due, margin, last_check)
  require @can_shut_down(second, second_due, margin, last_check) and second % 60 == 0
  claim if first_due <= second_due { first <= second }
}

pub fn moment_of(seconds: Int) -> Moment {
  Moment.checked_from_ms(seconds * 1000) else panic("a plan ends long before the year 9999")
}

pub fn seconds_of(moment: Moment) -> Int { moment.ms().floor_div(1000) }

// The page shows whole minutes, and dropping the seconds would show a time that's too early.
pub fn whole_minute(time: Int) -> Int {
  claim time <= result < time + 60 and result % 60 == 0

  time.ceil_div(60) * 60
}
