// When "Check that everything works" can say that every old answer has expired.
import ../dns/record { Record }
import ./changes
import ./mail/mail_steps { MailStep }
import ./outdated { absence_ttl, any_was_absent }
import ./past { Past }
import ./retiring { Expiry }
import ./review { Review }
import ./timing { whole_minute }

// It waits for the outdated records, for those that lead to a server that's going, and for "no such
// record" if an answer is new.
pub fn time(
  review: Review,
  outdated: [Record],
  expiries: [Expiry],
  steps: [MailStep],
  past: Past,
) -> Int {
  claim result % 60 == 0 and past.timing.allows(result)
  claim every expiry in expiries { expiry.forgotten <= result }
  claim every record in outdated { past.is_forgotten_by(record, result) }

  expired = max(records_forgotten(outdated, expiries, past), absence_forgotten(review, steps, past))
  past.timing.step_time(whole_minute(expired))
}

fn records_forgotten(outdated: [Record], expiries: [Expiry], past: Past) -> Int {
  claim every expiry in expiries { result >= expiry.forgotten }
  claim every record in outdated {
    every time: Int {
      if time >= result { past.is_forgotten_by(record, time) }
    }
  }

  var latest = past.timing.last_old_answer()
  for expiry in expiries { latest = max(latest, expiry.forgotten) }
  for record in outdated { latest = max(latest, past.forgotten(record)) }
  latest
}

// When "there's no such record" is forgotten, for each answer that's new. One that the first mail
// step gives is new from the start, and the second step's time allows for that.
fn absence_forgotten(review: Review, steps: [MailStep], past: Past) -> Int {
  is_awaited = match steps.first() {
    some(step) =>
      any_was_absent(changes.between(step.zone, review.settled, also: review.asked), step.zone)
    none => any_was_absent(review.changes, past.zone)
  }

  latest = steps.map(step => step.at).max() else 0
  if not is_awaited { return latest }
  max(latest, past.timing.forgotten(absence_ttl(past.zone), is_lowered: false))
}
