// One difference: what would change, and the choice of what to do about it.
import icons { Icon }
import ../dns/record { Topic }
import ../dns/zone { Zone }
import ../move/areas
import ../move/changes { Change }
import ../move/comparing { Choice, Difference, Status }
import ../move/copying { Subject }
import ../move/impact
import ../session
import ../wording
import ./route { Comparison }

pub view DifferenceCard(difference: Difference) {
  live subject = difference.subject
  live changes = impact.shown_changes(difference).list()
  live title = wording.subject_text(@subject)

  <article class="difference" class.open={difference.status is :open} aria-label={@title}>
    <header>
      <h3>{@subject.name.text()}</h3>
      <span class="badge">{wording.scope_label(@subject.topic)}</span>
      <span class="verdict end">{status_label(difference.status)}</span>
    </header>
    if @changes.first() is some(first) {
      <Headline difference={difference} change={first}/>
      <Answers difference={difference} topic={first.topic}/>
    }
    if @changes.size > 1 {
      <details>
        <summary>
          "Also differs: {@changes[1..].map(it => wording.topic_label(it.topic)).join(", ")}"
        </summary>
        for index, change in @changes[1..] key index {
          <Answers difference={difference} topic={change.topic}/>
        }
      </details>
    }
    <Outcome difference={difference}/>
    if difference.status is not :mended and not difference.is_fixed {
      <footer class="row">
        <ChoiceButton difference={difference} choice={:intended}/>
        <ChoiceButton difference={difference} choice={:copied}/>
        if impact.can_keep_both(difference) {
          <ChoiceButton difference={difference} choice={:kept_both}/>
        }
      </footer>
    }
  </article>
}

table status_label(status: Status) -> Str {
  :open                => "To decide"
  :mended              => "Mended by another copy"
  :kept                => "Mail kept"
  :decided(:intended)  => "Intended"
  :decided(:copied)    => "Old record copied"
  :decided(:kept_both) => "Both kept"
}

view Headline(difference: Difference, change: Change) {
  is_avoided = impact.is_avoided(difference)
  zone: read Zone = if is_avoided {
    session.comparison.new_zone
  } else {
    session.comparison.settled
  }

  <p class="headline" class.muted={is_avoided}>
    if difference.status is :kept and not is_avoided {
      "This changes so that the mail stays on its old servers."
    } else {
      if is_avoided { "Avoided: " }
      {wording.headline(change, areas.mail_sent_to(difference.subject, zone), zone.domain)}
    }
  </p>
}

view Answers(difference: Difference, topic: Topic) {
  (from, name) = (session.comparison.old_zone, difference.subject.name)

  if impact.is_avoided(difference) {
    <Comparison
      from={from}
      to={session.comparison.new_zone}
      name={name}
      topic={topic}
      to_label="New host, as pasted"
    />
  } else {
    <Comparison from={from} to={session.comparison.settled} name={name} topic={topic}/>
  }
}

// What a copy did, or why the difference needs care.
view Outcome(difference: Difference) {
  subject = difference.subject

  if difference.is_fixed and difference.status is :open {
    <p class="alert warning">
      "The mail can't be kept yet, because other records decide this answer. Deal with the wildcard,"
      " alias or delegation shown above, or stop keeping the mail."
    </p>
  } else if difference.has_copy and difference.status is :open {
    <p class="alert warning">
      "The copy wasn't enough, because other records decide this answer. Deal with the wildcard,"
      " alias or delegation shown above, or mark the change as intended."
    </p>
  } else if difference.has_copy or difference.status is :kept {
    <CopiedRecords subject={subject}/>
    if impact.is_copied_for_mail(difference, session.comparison) {
      <p class="muted">"While the mail is kept, this is copied unless you decide otherwise."</p>
    }
  } else if shares_address_with_mail(difference) {
    <p class="alert warning">
      "The website and the mail share this name. To move one without the other, give the mail a"
      " name of its own in the new list, and point the MX record at that."
    </p>
  }
}

fn shares_address_with_mail(difference: Difference) -> Bool {
  difference.status is :open
    and difference.subject.name == session.comparison.settled.domain
    and not areas.mail_sent_to(difference.subject, session.comparison.settled).is_empty()
}

view CopiedRecords(subject: Subject) {
  live records = impact.copied_records(subject, session.comparison)

  <div class="copied">
    if @records.is_empty() {
      <p>"The old list had no record for this, so the settled list has none either."</p>
    } else {
      if impact.is_pinned(subject, session.comparison) {
        <p>
          "The old alias leads somewhere new now, so its old answers are written out in its place:"
        </p>
      } else {
        <p>"The settled list now has:"</p>
      }
      <ul>
        for index, record in @records key index {
          <li>{wording.record_text(record, session.comparison.settled.domain)}</li>
        }
      </ul>
    }
  </div>
}

table choice_label(choice: Choice) -> Str {
  :intended  => "This is intended"
  :copied    => "Copy the old record"
  :kept_both => "Keep both"
}

// Pressing the chosen button again takes the decision back.
view ChoiceButton(difference: Difference, choice: Choice) {
  live is_failed_copy = choice is :copied and difference.has_copy and difference.status is :open
  live is_chosen = difference.status == :decided(choice) or @is_failed_copy

  <button
    aria-pressed={@is_chosen}
    aria-label="{choice_label(choice)}: {wording.subject_text(difference.subject)}"
    on.click={session.decide([difference.subject], if @is_chosen { none } else { choice })}
  >
    match choice {
      :intended => <Icon name={icons.check}/>
      :copied => <Icon name={icons.copy_plus}/>
      :kept_both => <Icon name={icons.merge}/>
    }
    {choice_label(choice)}
  </button>
}
