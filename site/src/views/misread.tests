// Lists that are easy to misread, from the paste right through to the plan.
import test_tabs { BrowserTab, css }
import ../lists { new_host, old_host }
import ./driver {
  downloaded_zone_file, from_the_switch, handouts, intend_all, open_acme_plan, open_move, open_step,
  schedule, settled_list,
}

with test_tabs

fn remarks(tab: BrowserTab, of: Str) -> List<Text> {
  open_step(tab, "Records")
  tab.texts(css(".side-leaving .remarks{of} li"))
}

fn zone_file(tab: BrowserTab) -> List<Text> {
  downloaded_zone_file(tab).lines().map(line => line.words().list().join(" "))
}

fn week_long(headings: Str, rest: Str = "") -> Text {
  "Name\tType\tValue\t{headings} | @\tA\t203.0.113.10\t604800{rest} | @\tNS\tns.old.example\t3600{rest}"
}

test "a week under any heading for seconds is waited out, and a column that isn't read is named" {
  (headings, rest) = each(("TTL (sec)", ""), ("TTL (s)", ""), ("TTL\tStatus", "\tActive"))
  tab = open_acme_plan(week_long(headings, rest: rest), new_host)
  expect tab.value("Switch") == "2027-03-08T09:00"
  expect from_the_switch(tab)[2] == "Mon 10:05 AM Retire 203.0.113.10"
  expect remarks(tab, "").map(it => it.contains("“Status”")) == if rest == "" { [] } else { [true] }
}

test "a TTL in any other unit leaves the headings unread, and there's no plan" {
  tab = open_move(week_long("TTL (min)"), new_host, domain: "acme.example")
  tab.click("This is intended: acme.example Address")
  open_step(tab, "Plan")
  expect schedule(tab) == [] and tab.is_visible("Go to the records")
  expect remarks(tab, ".errors").map(it => "{it.cut(':').0}") == ["Line 1"]
}

test "an SRV row is named by its service and protocol too" {
  cells = each("_autodiscover\t_tcp", "autodiscover\ttcp")
  tab = open_move(
    "Type\tService\tProtocol\tName\tPriority\tWeight\tPort\tTarget\tTTL"
      + " | SRV\t{cells}\t@\t0\t0\t443\tmail.post.example\t3600",
    new_host,
    domain: "acme.example",
  )
  expect tab.texts(css("section[aria-label='Email'] article h3"))
    == ["_autodiscover._tcp.acme.example"]
  tab.click("Copy the old record: _autodiscover._tcp.acme.example SRV")
  expect zone_file(tab).has("_autodiscover._tcp 3600 IN SRV 0 0 443 mail.post.example.")
}

test "a # after a quoted text starts a comment, and any other is part of the text" {
  tab = open_move(
    old_host
      + ` | # mail | @ 3600 TXT "v=spf1 a -all" # web server`
      + ` | note 3600 TXT "ticket #12" | bare 3600 TXT ticket #12`,
    old_host,
    domain: "acme.example",
  )
  for subject in ["acme.example SPF", "note.acme.example TXT", "bare.acme.example TXT"] {
    tab.click("Copy the old record: {subject}")
  }

  expect settled_list(tab)[2..]
    == [`@ TXT "v=spf1 a -all"`, `bare TXT "ticket #12"`, `note TXT "ticket #12"`]
}

test "an MX record that names an address is flagged, however it's written, and names no server" {
  mail = each("203.0.113.10.", "203.0.113.10", "203.0.113.10 | * 3600 A 192.0.2.1")
  tab = open_acme_plan("{old_host} | @ 3600 MX 10 {mail}", "{new_host} | @ 3600 MX 10 {mail}")
  flag = "Mail for acme.example is sent to 203.0.113.10, which is an address and not a name."
  expect tab.texts(css(".flags li")) == ["Mail leads nowhere. {flag}"]
  expect not tab.has_text(css("main"), "203.0.113.10 is still used")
  expect (handouts(tab) + [zone_file(tab).join("\n")]).all(it => it.contains(flag))
}

test "only the first eight unread lines are named, and the zone file says that it's a draft" {
  tab = open_move(old_host + " | oops".repeat(10), new_host, domain: "acme.example")
  expect remarks(tab, ".errors").map(it => "{it.cut(':').0}")
    == List.filled_by(8, at => "Line {at + 3}") + ["And 2 more."]
  expect zone_file(tab)[..2] == [
    "; DRAFT: 1 difference still to decide.",
    "; DRAFT: some pasted lines couldn't be read, and are left out.",
  ]
}

test "a text with no quotes runs to the end of a panel's line, and is split up in a zone file" {
  tab = open_move(
    old_host,
    "{new_host} | _dmarc 3600 TXT v=DMARC1; p=none | @ 3600 TXT v=spf1 a -all # web",
    domain: "acme.example",
  )
  intend_all(tab)
  expect settled_list(tab)[2..] == [`@ TXT "v=spf1 a -all # web"`, `_dmarc TXT "v=DMARC1; p=none"`]

  open_step(tab, "Records")
  expect tab.has_text(css(".side-arriving select"), "Detected: panel's list")
  tab.type("How to read the new list", "Zone file (a.b is in the domain)")
  expect settled_list(tab)[2..] == [`@ TXT "v=spf1a-all#web"`, `_dmarc TXT "v=DMARC1"`]
}
