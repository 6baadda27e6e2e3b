// What the plan depends on, apart from the records.
import widgets/toasts
import ../dns/record { Ttl }
import ../job { Schedule }
import ../move/plan { Plan }
import ../move/switching { Reason }
import ../move/timing { Handover, Time, moment_of, seconds_of }
import ../session
import ../wording { duration_text }

table handover_label(handover: Handover) -> Str {
  :same_servers  => "They stay the same"
  :both_hosts    => "They change, and I can edit the old host's records"
  :new_host_only => "They change, and I can't edit the old host's records"
}

pub view PlanSettings(shown: Plan) {
  live chosen = session.current.schedule
  live timing = shown.past.timing

  <div class="settings sheet">
    <fieldset>
      <legend>"The name servers"</legend>
      for handover in Handover.all {
        <label>
          <input
            type="radio"
            name="handover"
            checked={session.handover == handover}
            on.change={session.set_schedule(Schedule { ..@chosen, handover })}
          />
          {handover_label(handover)}
        </label>
      }
    </fieldset>
    <TimeField
      label="Start"
      time={@timing.start}
      on.pick={session.set_start(Schedule { ..@chosen, start: value })}
    />
    <TimeField label="Switch" time={@timing.switch} on.pick={session.set_switch(value)}/>
    <SwitchHint reason={shown.lead_up.reason}/>
    <label>
      <input
        type="checkbox"
        checked={@chosen.is_in_working_hours}
        on.change={session.set_schedule(Schedule { ..@chosen, is_in_working_hours: checked })}
      />
      "Only in working hours"
    </label>
    <small class="muted">"Monday to Friday, 09:00 to 17:00, by this device's clock."</small>
    if @timing.handover is not :new_host_only {
      <Lengths
        label="Lower TTLs to"
        choices={[60, 300, 600, 1800, 3600]}
        seconds={@chosen.short_ttl}
        on.pick={session.set_schedule(Schedule { ..@chosen, short_ttl: value })}
      />
    }
    if @timing.handover is not :same_servers {
      <Lengths
        label="The registry's TTL"
        hint="It's 2 days for .com and .net. If you're unsure, leave it."
        choices={[3600, 21_600, 86_400, 172_800, 345_600]}
        seconds={@chosen.registry_ttl}
        on.pick={session.set_schedule(Schedule { ..@chosen, registry_ttl: value })}
      />
    }
    <Lengths
      label="Safety margin"
      hint="It's added before anything is retired."
      choices={[0, 900, 3600, 21_600, 86_400, 604_800]}
      seconds={@chosen.margin}
      on.pick={session.set_schedule(Schedule { ..@chosen, margin: value })}
    />
  </div>
}

view SwitchHint(reason: Reason) {
  <small class="muted">
    match reason {
      :typed(haste) => {
        if haste.is_before_start {
          "The switch can't come before the start. "
        } else if haste.is_before_ttls {
          "That's before the long TTLs run out, so old answers will linger for longer. "
        }
        if haste.is_before_ds {
          "The DS record can still be remembered then, so resolvers may reject the domain. "
        }
        <button class="link" on.click={session.set_switch(none)}>"Choose the time for me"</button>
      }
      :working_hours => "That's as soon as working hours allow."
      :suggested_at_start => "That's what was suggested at the start. To switch sooner, enter the time."
      :last_shown => "That's the time that was last shown, as the sooner one has passed. You can enter another."
      :ds_record => "That's as soon as the DS record has been forgotten."
      :mail_records => "That's as soon as the old mail records have expired."
      :nothing_to_lower => "There are no TTLs to lower, so you can switch at once."
      :long_ttls => "That's as soon as the long TTLs have run out."
    }
  </small>
}

view TimeField(label: Str, time: Int, on.pick: Time) {
  fn pick(moment: Moment) {
    picked = Time.of(seconds_of(moment))
      else return toasts.show("Choose a time from 1970 to 2199.", kind: :warning)
    on.pick(picked)
  }

  <label>
    {label} <input type="datetime-local" value={moment_of(time)} on.change={pick(value)}/>
  </label>
}

view Lengths(label: Str, hint: Str = "", choices: List<Ttl>, seconds: Ttl, on.pick: Ttl) {
  <label>
    {label}
    <select aria-label={label} value={seconds} on.change={on.pick(value)}>
      for choice in choices {
        <option value={choice}>
          if choice == 0 { "None" } else { "{duration_text(choice)}" }
        </option>
      }
    </select>
    if not hint.is_empty() { <small>{hint}</small> }
  </label>
}
