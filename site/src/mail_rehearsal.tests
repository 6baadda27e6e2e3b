// Rehearses generated moves whose mail is kept. The technician edits the old host by the words of
// the steps, and senders ask the plain host, and remember any answer for as long as they may.
import ./agenda { Entry }
import ./dns/name { Name }
import ./dns/plain
import ./dns/record { Kind, Record, Ttl, Value }
import ./helpers { accept_all, domain, listed, named, zone_of }
import ./mail_moves { MailMove, deliveries, mail_owners, servers_at }
import ./move/listing
import ./move/plan
import ./move/review { Review }
import ./move/settings { Settings }
import ./timetables { Timetable, day, usual, warnings_of, working }

// What a host serves, from one time up to another.
data Era { records: List<Record>, from: Int, until: Int = Int.max_value() / 2 }
data Rehearsal { eras: List<Era>, steps: List<Entry>, is_warned: Bool }

fn rehearse(review: Review, settings: Settings) -> Rehearsal? {
  made = try plan.make(review, settings)
  steps = agenda.entries(made, review)
  name_servers = review.old_zone.records.filter(it => it.name == domain() and it.value.kind is :ns)
  name_server_ttl = name_servers.map(it => Int(it.ttl)).max() else day
  var eras: List<Era> = [Era { records: review.old_zone.records, from: 0 }]
  for step in steps.filter(it => it.phase is :prepare | :switch) {
    edit last = eras[eras.size - 1]
    is_left_alone = step.title == "Switch: change the name servers at the registrar"
    last.until = step.at + (if is_left_alone { settings.registry_ttl + name_server_ttl } else { 0 })
    records = if step.phase is :switch {
      listing.final_records(review, settings.handover)
    } else {
      after_step(last.records, step)
    }

    eras.push(Era { records, from: step.at })
  }

  is_warned = warnings_of(made, review).any(it => it.starts_with("Mail can go astray"))
  Rehearsal { eras, steps, is_warned }
}

fn after_step(before: [Record], step: Entry) -> List<Record> {
  var records = before.list()
  for item in step.items {
    if item.strip_prefix("Remove ") is some(line) {
      expect records.any(it => listed([it]) == line)
      records.retain(it => listed([it]) != line)
    } else if item.strip_prefix("Add ") is some(line) {
      ttl = number_in(step.detail.cut_text("a TTL of ").1?.cut(',').0)
      records += zone_of(line).records.map(it => Record { ..it, ttl })
    } else {
      set = records.filter(
        it => item.starts_with("{it.name.relative_to(domain())} {it.value.kind.label()}, ")
      )
      expect step.title.starts_with("Lower ") and not set.is_empty()
      for edit record in records {
        if set.has(record) { record.ttl = number_in(item.cut_last(' ').1) }
      }
    }
  }

  records
}

fn number_in(word: Str?) -> Ttl {
  Ttl.of(word?.to_int() else -1) else panic("the step gives a TTL")
}

type Reply = alias(Name) | values(Set<Value>) | elsewhere(Name) | loops

// A host follows its own ALIAS records, so a sender is only sent on by a CNAME.
fn reply(records: [Record], name: Name, kind: Kind) -> (Reply, Int) {
  :matched(here) = plain.look_up(records, name) else return (:elsewhere(name), 0)
  alias = plain.alias_among(here, kind)
  if alias is some(it) and it.value.kind is :cname {
    return (:alias(it.value.target else panic("it has one")), it.ttl)
  }

  (end, ending) = plain.resolve(records, name, kind) else return (:loops, 0)
  :matched(there) = ending else return (:elsewhere(end), alias?.ttl else 0)
  found = there.filter(it => it.value.kind == kind)
  absence = records.first_where(it => it.value.kind is :soa)?.value.numbers.last() else day
  ttl = found.map(it => Int(alias?.ttl else it.ttl)).max() else absence
  (:values(Set.of(found.map(it => it.value))), ttl)
}

// Every answer that a sender could end up with at this time, by any mix of memory and asking.
fn Rehearsal.answers(self, name: Name, kind: Kind, now: Int, passed: [Name] = []) -> List<Reply> {
  if passed.has(name) { return [:loops] }
  var replies = List<Reply>(), found = List<Reply>()
  for era in @eras {
    (given, ttl) = reply(era.records, name, kind)
    if era.from <= now < era.until + ttl { replies.push_unique(given) }
  }

  for given in replies {
    ends: List<Reply> = if given is :alias(target) {
      @answers(target, kind, now, passed: passed + [name])
    } else {
      [given]
    }

    for end in ends { found.push_unique(end) }
  }

  found
}

fn Rehearsal.servers(self, mx: Value, kind: Kind, now: Int) -> List<Text> {
  var found = List<Set<Text>>()
  for answer in @answers(mx.target else panic("an MX record has one"), kind, now) {
    found.push_unique(Set.of(match answer {
      :values(values) => values.keys().map(it => copy it.text)
      :elsewhere(host) => [host.text()]
      else => []
    }))
  }

  expect found.size == 1
  found[0].keys()
}

// Answers only start to be given at a step, so no other time can be worse.
fn Rehearsal.expect_mail_arrives(self) {
  before = @eras[0].records
  for era in @eras {
    for owner in mail_owners(before) {
      for answer in @answers(owner, :mx, era.from) {
        :values(values) = answer else panic("{owner.text()} has lost its MX records")
        reached = values.keys().flat_map(mx => {
          servers = @servers(mx, :a, era.from) + @servers(mx, :aaaa, era.from)
          servers.map(server => (mx.numbers[0], copy server))
        })

        expect Set.of(reached) == deliveries(before, owner)
      }
    }
  }
}

fn Rehearsal.time_of(self, title: Str) -> Int {
  @steps.first_where(it => it.title.starts_with(title))?.at else panic("every plan has that step")
}

// These moves' policies are the same in both lists, so a settled one differs only by its new terms.
fn Rehearsal.expect_mail_leaves(self) {
  policies = @answers(domain(), :txt, @time_of("Switch: ")).map(answer => {
    :values(values) = answer else panic("the domain is never a CNAME")
    values.keys().filter(it => it.text.starts_with("v=spf1"))
  })

  expect policies.all(it => it == policies[0])
}

fn Rehearsal.expect_all_clear(self) {
  for spelling in ["@", "mail", "mail2", "in", "web"] {
    for kind in [Kind.a, Kind.aaaa, Kind.mx, Kind.txt] {
      settled = @answers(named(spelling), kind, 1000 * day)
      expect @answers(named(spelling), kind, @time_of("Check that everything works")) == settled
    }
  }
}

test "if each step is taken when it's suggested, every sender reaches the old servers throughout" (
  moves: [MailMove; 4],
  is_staying: Bool,
  hours_ahead: i8?,
) {
  for move in moves {
    review = move.review()
    settings = Settings {
      ..usual,
      handover: if is_staying { :same_servers } else { :both_hosts },
      hours: hours_ahead.map(ahead => working(ahead)) else :anytime,
    }

    rehearsal = rehearse(review, settings) else continue
    if rehearsal.is_warned {
      before = review.old_zone.records
      expect before.any(
        it => it.value.kind is :mx
          and it.value.target is some(host)
          and servers_at(before, host).is_empty()
      )
    } else {
      rehearsal.expect_mail_arrives()
      rehearsal.expect_mail_leaves()
    }
  }
}

test "whatever the settings, mail only goes astray with a warning, and not after the last check" (
  moves: [MailMove; 4],
  timetable: Timetable,
) {
  for move in moves {
    rehearsal = rehearse(move.review(), timetable.settings()) else continue
    if not rehearsal.is_warned { rehearsal.expect_mail_arrives() }
    rehearsal.expect_all_clear()
    switch = rehearsal.steps.find_where(it => it.phase is :switch) else panic("there's always one")
    expect rehearsal.steps[switch..].all(it => not it.title.starts_with("Change the "))
  }
}

fn rehearsed(old_lines: Str, new_lines: Str) -> Rehearsal {
  review = accept_all(zone_of(old_lines), zone_of(new_lines), keeps_mail: true)
  rehearsal = rehearse(review, usual) else panic("it's settled")
  if not rehearsal.is_warned { rehearsal.expect_mail_arrives() }
  rehearsal.expect_all_clear()
  rehearsal
}

test "an alias beyond the one that's replaced is left for the switch, since the website uses it" {
  mail = "@ MX 10 in | in CNAME web"
  rehearsal = rehearsed("{mail} | web CNAME a | a A 192.0.2.1", "{mail} | web A 192.0.2.2")
  expect rehearsal.steps[0].items == ["Remove in CNAME web.example.com.", "Add in A 192.0.2.1"]
}

test "a wildcard's alias is waited for and lowered, since the mail step can't remove it" {
  mail = "@ MX 10 in | * 9h CNAME web"
  rehearsal = rehearsed("{mail} | web A 192.0.2.1", "{mail} | web A 192.0.2.2")
  expect rehearsal.steps[0].items == ["Add in A 192.0.2.1"]
  expect rehearsal.steps[1].items.has("* CNAME, from 32400 to 300")
  expect rehearsal.time_of("Switch: ") == usual.start + 32_400
}

test "the second step waits for a wildcard's other address, and a name below keeps that" {
  mail = "@ MX 10 @ | @ MX 20 x.mail | * 2h A 192.0.2.3"
  rehearsal = rehearsed("{mail} | @ A 192.0.2.1", "{mail} | @ A 192.0.2.2")
  expect rehearsal.steps[0].items == ["Add mail A 192.0.2.1", "Add x.mail A 192.0.2.3"]
  expect rehearsal.time_of("Change the MX records") == usual.start + 7200
}

test "if the wildcard gave the right address, the MX record changes at once" {
  mail = "@ MX 10 @ | @ MX 20 x.mail"
  rehearsal = rehearsed("{mail} | @ A 192.0.2.1 | * A 192.0.2.1", "{mail} | @ A 192.0.2.2")
  expect rehearsal.steps[0].items == [
    "Add mail A 192.0.2.1",
    "Add x.mail A 192.0.2.1",
    "Remove @ MX 10 example.com.",
    "Add @ MX 10 mail.example.com.",
  ]
}

test "an alias's borrowed MX record points at the domain until the second step" {
  mail = "@ MX 10 @ | @ MX 20 in | in CNAME @"
  rehearsal = rehearsed("{mail} | @ A 192.0.2.1", "{mail} | @ A 192.0.2.2")
  expect rehearsal.steps[0].items.has("Add in MX 10 example.com.")
  expect rehearsal.steps[3].items.has("Add in MX 10 mail.example.com.")
}

test "changes that a wildcard would spoil aren't asked for, and are warned of" {
  (old_lines, new_lines) = each(
    ("@ MX 10 @ | * A 192.0.2.3", "@ A 192.0.2.2"),
    ("@ MX 10 in | in ALIAS @ | * CNAME @", "@ A 192.0.2.2"),
    ("@ MX 10 in | in ALIAS x.in | * NS ns.example.net.", "@ MX 10 in | in CNAME x.in"),
  )
  rehearsal = rehearsed(old_lines, new_lines)
  expect rehearsal.is_warned and rehearsal.steps.all(it => not it.title.starts_with("Change the "))
}

test "a name that the settled list has isn't cut off from its wildcard in the meantime" {
  rehearsal =
    rehearsed("@ MX 10 @ | @ A 192.0.2.1 | * A 192.0.2.3", "@ A 192.0.2.2 | x.mail A 192.0.2.4")
  expect rehearsal.steps[0].items == ["Add mail A 192.0.2.1", "Add x.mail A 192.0.2.3"]
}

test "the last check waits for an answer that only the mail step made absent" {
  rehearsal =
    rehearsed("@ MX 10 @ | @ A 192.0.2.1 | * NS ns.example.net.", "@ A 192.0.2.2 | * TXT hello")
  expect rehearsal.time_of("Check that everything works") == rehearsal.time_of("Switch: ") + day
}

test "a record that an alias hid goes with it, and isn't listed to be lowered" {
  rehearsal = rehearsed(
    "@ MX 10 in | in CNAME @ | in SRV 0 0 1 far.example. | @ A 192.0.2.1",
    "@ A 192.0.2.2",
  )
  expect rehearsal.steps[1].items == ["@ A, from 3600 to 300"]
}
