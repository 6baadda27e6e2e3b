// Generated moves in which the mail's few names are often aliases of each other, or of the website.
import ./dns/name { Name }
import ./dns/plain
import ./dns/record { Record }
import ./dns/zone { Zone }
import ./helpers { Lifetime, accept_all, named, zone_of }
import ./move/review { Review }

table Target | spelling: Str {
  top        | "@"
  mail       | "mail"
  relay      | "in"
  web        | "web"
  below_mail | "x.mail"
  elsewhere  | "host.example.net."
}

type Role = first | second | dual | absent | cname(Target) | alias(Target) | text | delegated

// With no `after`, the new list has the same as the old.
data Host { before: Role, after: Role?, lifetime: Lifetime, is_copied: Bool }

table Owner | spelling: Str {
  top       | "@"
  web       | "web"
  wildcard  | "*"
}

data Route { owner: Owner, target: Target, is_backup: Bool, lifetime: Lifetime }

pub data MailMove {
  hosts: [Host; 5],
  destination: Target,
  other_route: Route?,
  new_route: Route?,
  has_policy: Bool,
  absence: Lifetime,
}

const host_names: List<Text> = ["@", "mail", "in", "web", "*"]

fn Role.lines(self, owner: Str, ttl: Str) -> List<Text> {
  values: List<Text> = match self {
    :first => ["A 192.0.2.1"]
    :second => ["A 192.0.2.2"]
    :dual => ["A 192.0.2.1", "AAAA 2001:db8::1"]
    :absent => []
    :cname(target) => ["CNAME {target.spelling}"]
    :alias(target) => ["ALIAS {target.spelling}"]
    :text => ["TXT hello"]
    :delegated => ["NS ns.example.net."]
  }

  values.map(value => "{owner} {ttl} {value}")
}

fn Route.line(self) -> Text {
  "{@owner.spelling} {@lifetime.spelling} MX {if @is_backup { 20 } else { 10 }} {@target.spelling}"
}

fn MailMove.zone(self, role: fn(Host) -> Role, routes: [Text]) -> Zone {
  var lines = routes.list()
  for at, host in @hosts {
    lines += role(host).lines(host_names[at], host.lifetime.spelling)
  }

  if @has_policy { lines.push(`@ 2h TXT "v=spf1 a -all"`) }
  zone_of(lines.join(" | "))
}

// The mail is kept, some old records are copied, and all else is marked as intended.
pub fn MailMove.review(self) -> Review {
  routes = ["@ 3h MX 10 {@destination.spelling}"] + [@other_route].filter_map(it => it?.line())
  soa = "@ 1w SOA a b 1 1 1 1 {@absence.spelling}"
  accept_all(
    @zone(it => it.before, routes + [soa]),
    @zone(it => it.after else it.before, @new_route.map(it => [it.line()].list()) else routes),
    copying: List
      .filled_by(@hosts.size, at => at)
      .filter(at => @hosts[at].is_copied)
      .map(at => named(host_names[at])),
    keeps_mail: true,
  )
}

// The names whose own MX records the plain host answers with.
pub fn mail_owners(records: [Record]) -> List<Name> {
  Set.of(records.filter(it => it.value.kind is :mx).map(it => copy it.name)).keys().filter(name => {
    plain.resolve(records, name, :mx) is some((end, :matched(_))) and end == name
  })
}

// A name that other servers answer for stands for its addresses.
pub fn servers_at(records: [Record], name: Name) -> Set<Text> {
  (end, reply) = plain.resolve(records, name, :a) else return Set()
  :matched(here) = reply else return Set.of([end.text()])
  Set.of(here.filter(it => it.value.kind is :a | :aaaa).map(it => copy it.value.text))
}

// Each server that the name's mail is sent to, with its priority.
pub fn deliveries(records: [Record], owner: Name) -> Set<(Int, Text)> {
  (_, :matched(here)) = plain.resolve(records, owner, :mx) else return Set()
  Set.of(here.filter(it => it.value.kind is :mx).flat_map(mx => {
    servers = servers_at(records, mx.value.target else panic("an MX record has one"))
    servers.keys().map(server => (mx.value.numbers[0], copy server))
  }))
}
