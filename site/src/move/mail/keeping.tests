import ../../helpers {
  Line, Place, accept_all, all_intended, brief, choose, domain, generated_zone, listed, named,
  statuses, zone_of,
}
import ../../mail_moves { MailMove, deliveries, mail_owners, servers_at }
import ../comparing { Status }
import ../review { Decisions, Review }
import ./delivery

const keeping_mail = Decisions { keeps_mail: true }

fn kept(old_lines: Str, new_lines: Str) -> Review {
  Review(zone_of(old_lines), zone_of(new_lines), keeping_mail)
}

fn Review.pressed(self) -> Review {
  Review(@old_zone, @new_zone, Decisions { ..@decisions, keeps_mail: not @decisions.keeps_mail })
}

fn Review.listed(self) -> Text {
  listed(@settled.records).replace(".example.com.", "").replace("example.com.", "@")
}

test "MX records and their destinations' addresses are kept, and can't be decided otherwise" {
  old_lines = "@ MX 10 in | in A 192.0.2.1 | shop MX 5 out.example."
  review = kept(old_lines, "@ MX 10 web.example. | in A 192.0.2.2")
  expect statuses(review) == [("@", :kept), ("in", :kept), ("shop", :kept)]
  expect review.listed() == old_lines and review.is_settled()
  expect choose(review, "in", :address, :intended).decisions == keeping_mail
}

test "what was decided before is set aside, and is back after a second press" {
  before = all_intended("@ MX 10 in | in A 192.0.2.1", "@ MX 10 in | in A 192.0.2.2")
  expect before.pressed().listed() == "@ MX 10 in | in A 192.0.2.1"
  expect before.pressed().pressed() == before
}

test "it does nothing once the old list has no MX record" {
  expect statuses(kept("mail A 192.0.2.1", "mail A 192.0.2.2")) == [("mail", :open)]
}

test "a destination isn't sent through a new alias, whose target a sender may remember otherwise" {
  (old_lines, web) = ("@ MX 10 in | in A 192.0.2.1", "web A 192.0.2.1")
  review = kept("{old_lines} | web A 192.0.2.2", "@ MX 10 in | in CNAME web | {web}")
  expect review.listed() == "{old_lines} | {web}"
  expect statuses(review) == [("in", :kept), ("web", :open)]

  far = kept(
    "@ MX 10 in | in CNAME a | a A 192.0.2.1",
    "@ MX 10 in | in CNAME a | a CNAME web | {web}",
  )
  expect far.listed() == "@ MX 10 in | a CNAME web | in A 192.0.2.1 | {web}"
}

test "mail that no copy can keep holds the plan back, even if its change was marked as intended" {
  before = all_intended("@ MX 10 dead", "@ MX 10 dead | * A 192.0.2.2")
  review = before.pressed()
  expect statuses(review) == [("*", :decided(:intended)), ("dead", :open)]
  expect not review.is_settled() and choose(review, "*", :address, :copied).is_settled()
}

const shared_name = "@ A 192.0.2.1 | @ MX 10 @"

test "the old addresses go under mail if it had just those, or else under a name that's free" {
  (old_lines, new_lines, expected) = each(
    ("", "", "mail"),
    ("mail CNAME @", "mail A 192.0.2.2", "mail"),
    ("* A 192.0.2.1", "mail A 192.0.2.2", "mail"),
    ("* A 192.0.2.3", "* A 192.0.2.3", "mail"),
    ("key.mail TXT x", "", "mail"),
    ("mail A 192.0.2.1 | mail AAAA ::1", "", "mail2"),
    ("", "mail A 192.0.2.1", "mail2"),
    ("mail TXT x | * A 192.0.2.1", "* A 192.0.2.2", "mail2"),
    ("@ MX 20 mail", "", "mail2"),
    ("mail TXT x | mail3 TXT x", "mail2 TXT x", "mail4"),
  )
  review = kept("{shared_name} | {old_lines}", "@ A 192.0.2.2 | {new_lines}")
  expect review.own_name() == named(expected)
  expect review.listed().contains("@ MX 10 {expected} ")
  expect brief(outcome_of(review.settled, named(expected), :address)) == "192.0.2.1"
  expect statuses(review).has(("{expected}", :kept)) and statuses(review).has(("@", :open))
}

test "the mail needs no name of its own unless the domain's addresses change" {
  expect kept(shared_name, "@ A 192.0.2.1").listed() == shared_name

  // It keeps the name if the new list changes them, even when the old ones are then copied.
  expect choose(kept(shared_name, "@ A 192.0.2.2"), "@", :address, :copied).listed()
    == "@ A 192.0.2.1 | @ MX 10 mail | mail A 192.0.2.1"

  borrowed = kept("{shared_name} | web A 192.0.2.2", "@ ALIAS web | web A 192.0.2.1")
  expect borrowed.own_name() is none
    and choose(borrowed, "web", :address, :copied).own_name() == named("mail")
}

test "a domain that was an ALIAS of another lends that to the mail" {
  expect kept("@ ALIAS old.example. | @ MX 0 @", "@ A 192.0.2.2").listed()
    == "@ A 192.0.2.2 | @ MX 0 mail | mail ALIAS old.example."
}

test "each old MX record is repointed, even in a copied alias, and no new one is" {
  review = kept("{shared_name} | shop MX 5 @ | www CNAME @", "@ A 192.0.2.2 | extra MX 10 @")
  expect choose(review, "www", :address, :copied).listed()
    == "@ A 192.0.2.2 | @ MX 10 mail | extra MX 10 @ | mail A 192.0.2.1 | shop MX 5 mail"
      + " | www A 192.0.2.1 | www MX 10 mail"
}

test "repointing undoes no decision about a name that's an alias of the domain" {
  before = all_intended(shared_name, "@ A 192.0.2.2 | @ MX 10 @ | www CNAME @")
  expect before.pressed().is_settled()
  expect choose(before.pressed(), "www", :address, :intended).pressed().is_settled()
}

test "the policy is given each address that it would stop allowing, with nothing to decide" {
  mail = `@ MX 10 in | in A 192.0.2.1 | in AAAA ::1 | @ TXT "v=spf1 a -all" | www CNAME @`
  review = kept("@ A 192.0.2.1 | @ AAAA ::1 | {mail}", "@ A 192.0.2.2 | {mail}")
  expect review.listed().contains(`@ TXT "v=spf1 ip4:192.0.2.1 ip6:::1 a -all"`)
  expect statuses(review) == [("@", :open), ("@", :kept), ("www", :open)]
  expect choose(choose(review, "@", :address, :intended), "www", :address, :intended).is_settled()
  expect choose(review, "@", :address, :copied).listed().contains(`@ TXT "v=spf1 a -all"`)
}

test "so is a new policy that's intended, and that decision holds with the button on or off" {
  mail = "@ MX 10 in | in A 192.0.2.1"
  before = accept_all(
    zone_of(mail + ` | @ TXT "v=spf1 ip4:192.0.2.1 -all"`),
    zone_of(mail + ` | @ TXT "v=spf1 -all"`),
  )
  review = before.pressed()
  expect review.listed().contains(`"v=spf1 ip4:192.0.2.1 -all"`)
  expect statuses(review) == [("@", :decided(:intended))] and review.is_settled()
  expect choose(review, "@", :sender_policy, :intended).pressed().is_settled()
}

test "a copy that keeps the mail, but not some other answer of that name, leaves that to decide" {
  review =
    kept("shop MX 10 in.example. | shop ALIAS a | a ALIAS shop", "shop CNAME a | a A 192.0.2.1")
  expect statuses(review) == [("a", :open), ("shop", :open)]
  decided = choose(choose(review, "a", :address, :intended), "shop", :address, :intended)
  expect decided.is_settled() and decided.listed().ends_with("shop MX 10 in.example.")
}

test "an alias that isn't alone can't be written out, so its target has to be copied" {
  review = kept("@ MX 10 in | in ALIAS a | in CNAME far.example. | a A 192.0.2.1", "")
  expect statuses(review) == [("@", :kept), ("a", :open), ("in", :open)]
  expect choose(review, "a", :address, :copied).is_settled()
}

const outsourced = "@ MX 1 in.example."

test "the rest of Email is copied, unless the old list has no answer or it's decided otherwise" {
  old_lines =
    "{outsourced} | k._domainkey TXT old | _dmarc TXT old | webmail A 192.0.2.1 | www A 192.0.2.1"
  review =
    kept(old_lines, "{outsourced} | web._domainkey TXT new | _dmarc TXT new | webmail A 192.0.2.2")
  copied = Status.decided(:copied)
  expect statuses(review) == [
    ("_dmarc", copied),
    ("k._domainkey", copied),
    ("web._domainkey", :open),
    ("webmail", copied),
    ("www", :open),
  ]

  moved = choose(review, "webmail", :address, :intended)
  expect moved.listed().ends_with("webmail A 192.0.2.2")
    and statuses(moved)[3].1 == :decided(:intended)
  expect choose(moved, "webmail", :address, none) == review
  expect statuses(review.pressed()).all(((_, status)) => status is :open)

  // Once that decision lapses, it's copied again.
  edited = Review(moved.old_zone, zone_of("{outsourced} | webmail A 192.0.2.3"), moved.decisions)
  expect edited.listed().ends_with("webmail A 192.0.2.1")
}

test "so is a difference that only another copy brings about" {
  review = kept(
    "@ MX 1 in | in A 192.0.2.1 | smtp A 192.0.2.2",
    "@ MX 1 in | in A 192.0.2.2 | smtp ALIAS in",
  )
  expect review.listed() == "@ MX 1 in | in A 192.0.2.1 | smtp A 192.0.2.2"
  expect choose(review, "smtp", :address, :intended).listed().ends_with("smtp ALIAS in")
}

test "a decision about Email holds whichever of the other differences are copied" {
  undecided = kept(
    "{outsourced} | imap A 192.0.2.1 | pop A 192.0.2.2",
    "{outsourced} | imap A 192.0.2.3 | pop ALIAS imap",
  )
  review = choose(undecided, "pop", :address, :intended)
  expect review.listed().ends_with("imap A 192.0.2.1 | pop ALIAS imap") and review.is_settled()
}

test "a mail service's SRV record is repointed if it's copied, by the button or by hand" {
  services = "_imaps._tcp SRV 0 0 993 @ | _sip._tcp SRV 0 0 5060 @"
  review =
    choose(kept("{shared_name} | {services}", "@ A 192.0.2.2"), "_sip._tcp", :other(:srv), :copied)
  expected = "_imaps._tcp SRV 0 0 993 mail | _sip._tcp SRV 0 0 5060 @"
  expect review.listed().contains(expected)
  expect choose(review, "_imaps._tcp", :other(:srv), :copied).listed().contains(expected)
  expect choose(review, "@", :address, :intended).is_settled()
}

test "so is one that's the same in both lists, which leaves nothing to decide" {
  service = each("imap", "imaps", "pop3", "pop3s", "smtp", "smtps", "submission", "submissions")
  (own, other) = ("_{service}._tcp SRV 0 0 1 @", "_{service}._tcp SRV 1 0 1 far.example.")
  lines = "{own} | {other} | _xmpp._tcp SRV 0 0 1 @"
  review = kept("{shared_name} | {lines}", "@ A 192.0.2.2 | {lines}")
  expect review.listed()
    .contains("_{service}._tcp SRV 0 0 1 mail | {other} | _xmpp._tcp SRV 0 0 1 @")
  expect statuses(review).has(("_{service}._tcp", :kept))
  expect choose(review, "@", :address, :intended).is_settled()
  expect review.pressed().listed().contains(lines)
}

test "so is a new one, which still has to be decided, with the button on or off" {
  undecided = kept(shared_name, "@ A 192.0.2.2 | @ MX 10 @ | _imaps._tcp SRV 0 0 993 @")
  review = choose(undecided, "@", :address, :intended)
  expect statuses(review).has(("_imaps._tcp", :open)) and not review.is_settled()
  decided = choose(review, "_imaps._tcp", :other(:srv), :intended)
  expect decided.listed().contains("_imaps._tcp SRV 0 0 993 mail")
  expect decided.is_settled() and decided.pressed().is_settled()
}

test "it's left alone if the mail has no name of its own, or if nobody is given it" {
  (address, lines) = each(
    ("192.0.2.1", "_imaps._tcp SRV 0 0 993 @"),
    ("192.0.2.2", "_tcp NS ns.example. | _imaps._tcp SRV 0 0 993 @"),
    ("192.0.2.2", "_imaps._tcp CNAME far.example. | _imaps._tcp SRV 0 0 993 @"),
  )
  review = kept("{shared_name} | {lines}", "@ A {address} | {lines}")
  expect review.listed().contains("_imaps._tcp SRV 0 0 993 @")
}

// A copy only fails for a delegation, a destination that led nowhere, or a CNAME beside an ALIAS.
fn expect_mail_kept(review: Review) {
  (before, after) = (review.old_zone.records, review.settled.records)
  expect review.is_settled() == (review.open_count() == 0)
  if review.is_settled() {
    for owner in mail_owners(before) {
      expect deliveries(after, owner) == deliveries(before, owner)
    }

    return
  }

  expect (before + review.new_zone.records).any(it => it.value.kind is :ns and it.name != domain())
    or delivery.hosts(review.old_zone).any(host => servers_at(before, host).is_empty())
    or before.any(
      it => it.value.kind is :cname
        and review.old_zone.written_at(it.name).any(other => other.value.kind is :alias)
    )
}

test "the kept mail goes to just the servers that it did, at the same priorities" (
  moves: [MailMove; 4],
) {
  for move in moves { expect_mail_kept(move.review()) }
}

test "so it does in zones of any shape, whatever else is copied" (
  shared: List<Line>,
  dropped: List<Line>,
  added: List<Line>,
  copied: List<Place>,
) {
  (old_zone, new_zone) = (generated_zone(shared + dropped), generated_zone(shared + added))
  names = copied.map(place => named(place.spelling))
  expect_mail_kept(accept_all(old_zone, new_zone, copying: names, keeps_mail: true))
}

test "a second press leaves the new list as it was, and a first decides nothing about the domain's addresses" (
  move: MailMove,
) {
  (old_zone, new_zone) = (move.review().old_zone, move.review().new_zone)
  review = Review(old_zone, new_zone, keeping_mail)
  expect review.pressed().settled == new_zone
  [pasted, settled] = [new_zone, review.settled].map(zone => {
    zone.written_at(domain()).filter(record => record.value.topic() == :address)
  }) else panic("there are two")

  expect settled == pasted
  expect review.differences.all(
    it => it.subject != review.subject_of(domain(), :address) or it.status is :open | :mended
  )
}
