// The page's state: the saved job, and all that follows from it.
import format { Flat }
import locale
import storage
import ./dns/name
import ./dns/zone { Zone }
import ./job { Job, Schedule, Side }
import ./move/comparing { Choice }
import ./move/copying { Subject }
import ./move/hours
import ./move/listing
import ./move/logbook { Hold, Logbook }
import ./move/plan { Plan }
import ./move/review { Review }
import ./move/settings { Remembered, Settings }
import ./move/timing { Time, moment_of, seconds_of }
import ./reading/reader { Reading }
import ./reading/values { Style }
import ./warnings

live store = storage.slot("move", job.sample())

// When the plan was last on the screen, or had its switch set.
var now = seconds_of(Clock.now())

pub live current = @store.value
pub live domain = @current.domain_name()

// Each list has its own live values, so that typing in one doesn't read the other again.
live origin = @domain else name.root()
live old_list = @current.old_list
live new_list = @current.new_list
live old_alone = reader.read(@old_list.text, @origin, style: @old_list.style)
live new_alone = reader.read(@new_list.text, @origin, style: @new_list.style)
live old_reading = @old_alone.beside(@new_alone, @origin)
live new_reading = @new_alone.beside(@old_alone, @origin)
live old_zone = Zone(@origin, @old_reading.records)
live new_zone = Zone(@origin, @new_reading.records)
live decisions = @current.decisions
live schedule = @current.schedule
live earlier = @current.logbook.value.earlier()

pub live can_compare = @domain is not none and not @old_zone.records.is_empty()
pub live unread_count = @old_reading.errors.size + @new_reading.errors.size
pub live comparison = Review(@old_zone, @new_zone, @decisions)

pub live handover =
  @current.schedule.handover else listing.likely_handover(@old_zone, @comparison.settled)

pub live settled_records = listing.final_records(@comparison, @handover)
pub live is_ready_to_plan = @can_compare and @unread_count == 0 and @comparison.is_settled()

// A large plan is slow to make, so it's only made again if the remembered switch would move it.
live soonest_plan = if @is_ready_to_plan { plan_with(@schedule, Remembered {}) } else { none }

live later_switch = if @soonest_plan is some(soonest) {
  @current.logbook.value.remembered_switch(soonest, @now)
} else {
  none
}

pub live moving_plan = if @later_switch is some(remembered) {
  plan_with(@schedule, remembered)
} else {
  @soonest_plan
}

// It's none unless there's a plan, and that's held back.
pub live hold: Hold? = if @moving_plan is some(shown) {
  @current.logbook.value.hold(shown, @settled_records, @now)
} else {
  none
}

live has_list_changed = @moving_plan is some(shown)
  and @current.logbook.value.has_list_changed(shown, @settled_records, @now)

pub live plan_warnings: List<Text> =
  @moving_plan.map(shown => warnings.about(shown, @comparison, @has_list_changed)) else []

fn plan_with(chosen: Schedule, remembered: Remembered) -> Plan? {
  var settings = Settings {
    start: try chosen.start,
    switch: chosen.switch,
    handover: @handover,
    short_ttl: chosen.short_ttl,
    registry_ttl: chosen.registry_ttl,
    margin: chosen.margin,
    is_signed: @old_reading.is_signed,
    remembered,
    earlier: @earlier,
  }

  if chosen.is_in_working_hours {
    until = plan.horizon(@old_zone, settings)
    settings.hours = :working(hours.read_clock(settings.start, until, minutes_ahead))
  }

  plan.make(@comparison, settings)
}

// How far this device's clock is ahead of UTC.
fn minutes_ahead(time: Int) -> Int {
  (locale.utc_offset(moment_of(time)) else 0s).ms().floor_div(60_000)
}

pub fn reading(side: Side) -> Reading {
  if side is :leaving { @old_reading } else { @new_reading }
}

pub fn zone_at(side: Side) -> Zone {
  if side is :leaving { @old_zone } else { @new_zone }
}

pub fn replace_job(next: Job) { @store.set(next) }

pub fn decide(subjects: [Subject], choice: Choice?) {
  next = @comparison.deciding(subjects, choice)
  @store.change(it => it.decisions = copy next)
}

pub fn keep_mail(keeps: Bool) { @store.change(it => it.decisions.keeps_mail = keeps) }

pub fn set_schedule(next: Schedule) { @store.change(it => it.schedule = copy next) }

// Setting the start says that the plan, as it now stands, is begun then.
pub fn set_start(next: Schedule) {
  @store.change(it => {
    it.schedule = copy next
    it.logbook.value.note_new_start()
  })
}

pub fn set_switch(switch: Time?) {
  @now = seconds_of(Clock.now())
  @store.change(it => it.schedule.switch = switch)
  shown = @moving_plan else return
  save_logbook(@current.logbook.value.after_setting_switch(shown, @settled_records, @now))
}

pub fn note_shown() {
  @now = seconds_of(Clock.now())
  shown = @moving_plan else return
  save_logbook(@current.logbook.value.after_showing(shown, @settled_records, @now))
}

fn save_logbook(next: Logbook) {
  if next != @current.logbook.value { @store.change(it => it.logbook = Flat(copy next)) }
}

pub fn set_domain(text: Str) { @store.change(it => it.domain = text) }

pub fn set_text(side: Side, text: Str) { @store.change(it => it.list(side).text = text) }

pub fn set_style(side: Side, style: Style?) { @store.change(it => it.list(side).style = style) }
