// The two things that a customer will ask about: where their visitors go, and where their mail
// does.
import ../dns/answer { outcome_of }
import ../dns/name { Name }
import ../dns/zone { Zone }

pub type Traffic = visitors | mail
pub type Fate = stays | moves | starts | breaks

// `before` and `after` are the servers at which the traffic ends up.
pub data Journey { traffic: Traffic, name: Name, before: List<Text>, after: List<Text> }

pub fn Journey.fate(self) -> Fate {
  if @before == @after { return :stays }
  if @after.is_empty() { :breaks } else if @before.is_empty() { :starts } else { :moves }
}

// Those to the domain and its www, and the mail to every name that has an MX record.
pub fn between(from: Zone, to: Zone) -> List<Journey> {
  www = Name { labels: from.domain.labels + ["www"] }
  sites = [from.domain, www].map(name => {
    Journey {
      traffic: :visitors,
      name,
      before: shown_servers(from, name),
      after: shown_servers(to, name),
    }
  })

  // A name that used to be an alias only ever had its target's mail, which is listed there.
  mx_records = (from.records + to.records).filter(
    record => record.value.kind is :mx and from.next_name(record.name, :mail) is none
  )
  mail = Set.of(mx_records.map(record => copy record.name)).keys().sorted().map(name => {
    Journey {
      traffic: :mail,
      name,
      before: mail_servers(from, name),
      after: mail_servers(to, name),
    }
  })

  (sites + mail).filter(journey => not (journey.before.is_empty() and journey.after.is_empty()))
}

// A name that other servers answer for is shown in place of its addresses. That goes for a
// delegated one too, which would otherwise seem to break. A warning leaves it out: see
// `risks.known_servers`.
fn shown_servers(zone: Zone, name: Name) -> List<Text> {
  match outcome_of(zone, name, :address) {
    :found(values) => values.map(value => copy value.text)
    :outside(host) | :delegated(host, _) => if host.labels.is_empty() { [] } else { [host.text()] }
    :nothing | :loops => []
  }
}

// A name with no MX record gets its mail at its own address (RFC 5321).
fn mail_servers(zone: Zone, name: Name) -> List<Text> {
  :found(values) = outcome_of(zone, name, :mail) else return shown_servers(zone, name)
  Set.of(values.filter_map(value => value.target).flat_map(target => shown_servers(zone, target)))
    .keys()
}
