import test_tabs { BrowserTab, css }
import ../lists { old_host }
import ./driver { in_card, open_example, open_move, open_step, settle_example, settled_list }

with test_tabs

test "the example's differences are listed with the mail first" {
  tab = open_example()
  expect tab.texts(css(".difference h3")).map(name => name.replace(".hartleys.example", "")) == [
    "s1._domainkey", "inbound", "mail",
    "hartleys.example", "help", "*.preview", "shop", "support", "www",
    "hartleys.example",
  ]
  expect tab.texts(css(".group h2")) == ["Email", "Websites and apps", "Everything else"]
  expect tab.is_visible("0 of 10 settled")
}

test "a mail name that only follows the website is shown moving with it" {
  tab = open_example()
  mail = "mail.hartleys.example"
  expect in_card(tab, mail, ".headline")
    == ["Mail for hartleys.example would be delivered to a different server."]
  expect in_card(tab, mail, ".side-leaving li") == ["alias of hartleys.example", "A 203.0.113.10"]
  expect in_card(tab, mail, ".side-arriving li") == ["alias of hartleys.example", "A 198.51.100.24"]

  tab.click("Copy the old record: {mail}")
  expect in_card(tab, mail, ".copied li")[0] == "mail A 203.0.113.10"
  expect in_card(tab, mail, ".verdict") == ["Old record copied"]
  expect in_card(tab, mail, ".headline")
    == ["Avoided: Mail for hartleys.example would be delivered to a different server."]
}

test "settling the example clears its flags, and the decisions outlast a reload" {
  tab = open_example()
  expect tab.count(css(".flags li")) == 3 and not tab.is_visible("See the plan")
  settle_example(tab)
  tab.reload()
  open_step(tab, "Differences")
  expect tab.is_visible("10 of 10 settled") and tab.count(css(".flags li")) == 0
  expect in_card(tab, "help.hartleys.example", ".verdict") == ["Mended by another copy"]
  tab.click("See the plan")
  expect tab.is_visible("The plan for hartleys.example")
}

test "calling a loop or a dead mail destination intended doesn't clear its flag" {
  tab = open_move("@ MX 10 mx | mx A 192.0.2.1 | a A 192.0.2.1", "@ MX 10 mx | a CNAME a")
  tab.click("This is intended: mx.x.example Address")
  tab.click("This is intended: a.x.example")
  expect tab.is_visible("2 of 2 settled")
  expect tab.texts(css(".flags b")) == ["Mail leads nowhere.", "Alias loop."]
}

test "a second press takes a decision back, and Undo takes back several" {
  tab = open_example()
  tab.click("This is intended: www.hartleys.example")
  expect tab.is_visible("1 of 10 settled")
  tab.click("This is intended: www.hartleys.example")
  tab.click("All 6 are intended")
  expect tab.is_visible("6 of 10 settled")
  tab.click("Undo")
  expect tab.is_visible("0 of 10 settled")
}

test "editing an answer that was intended asks about it again" {
  tab = open_move("@ A 192.0.2.1", "@ A 192.0.2.2")
  tab.click("This is intended: x.example Address")
  open_step(tab, "Records")
  tab.type("New host's records", "@ A 192.0.2.3")
  open_step(tab, "Differences")
  expect tab.texts(css(".verdict")) == ["To decide"]
  expect tab.texts(css(".unmatched")) == ["A 192.0.2.1", "A 192.0.2.3"]
}

test "a copy that doesn't help says so" {
  tab = open_move("@ A 192.0.2.1", "@ A 192.0.2.1 | * A 192.0.2.2 | shop A 192.0.2.3")
  tab.click("Copy the old record: shop.x.example Address")
  expect in_card(tab, "shop.x.example Address", ".verdict") == ["To decide"]
  expect in_card(tab, "shop.x.example Address", ".side-arriving li")
    == ["by wildcard *.x.example", "A 192.0.2.2"]
  expect tab.has_text(css(".difference .alert"), "The copy wasn't enough")
}

test "mail that's sent to the website's own name is warned about" {
  tab = open_move("@ A 192.0.2.1 | @ MX 0 @", "@ A 192.0.2.2 | @ MX 0 @")
  expect tab.texts(css(".group h2")) == ["Email"]
  expect tab.has_text(css(".difference .alert"), "The website and the mail share this name.")
}

test "lists that only differ in order and spelling have nothing to decide" {
  tab = open_move(
    "@ MX 10 mail | mail AAAA ::1",
    "MAIL.x.example. 60 AAAA 0::1 | x.example MX 10 mail.X.example",
  )
  expect tab.is_visible("Both hosts give the same answers")
}

test "an empty old list or an unread line is explained" {
  expect open_move("", "@ A 192.0.2.1").is_visible("There's nothing to compare yet")
  expect open_move("@ A 192.0.2.1 | oops", "")
    .has_text(css(".alert"), "1 line of the records couldn't be read")
}

test "only the values that one host lacks are picked out, and both are kept only if each has some" {
  tab = open_move("@ TXT a | @ TXT b | c TXT a", "@ TXT b | @ TXT c | c TXT a | c TXT b")
  expect in_card(tab, "x.example TXT", ".unmatched") == ["TXT a", "TXT c"]
  expect tab.is_visible("Keep both: x.example TXT")
    and not tab.is_visible("Keep both: c.x.example TXT")
}

test "a DMARC policy, a DKIM key and a CAA record say what's at stake, and only CAAs can both stay" {
  tab = open_move(
    old_host
      + ` | _dmarc 3600 TXT "v=DMARC1; p=none" | k._domainkey 3600 TXT "p=AB"`
      + ` | @ 3600 CAA 0 issue "a.example"`,
    old_host
      + ` | _dmarc 3600 TXT "v=DMARC1; p=reject" | k._domainkey 3600 TXT "p=CD"`
      + ` | @ 3600 CAA 0 issue "b.example"`,
    domain: "acme.example",
  )
  expect tab.texts(css("section[aria-label='Email'] .headline")) == [
    "The DMARC policy for mail that fails its checks would change.",
    "This DKIM key would change, so mail that's signed with the old one would fail its check.",
  ]
  expect tab.texts(css("section[aria-label='Everything else'] .headline"))
    == ["The list of who may issue certificates would change."]
  expect tab.texts(css(".difference button")).count(it => it == "Keep both") == 1

  tab.click("Keep both: acme.example CAA")
  expect settled_list(tab).filter(it => it.contains(" CAA "))
    == [`@ CAA 0 issue "a.example"`, `@ CAA 0 issue "b.example"`]
}

test "a name that stops being an alias shows each answer that it loses" {
  site = "@ A 192.0.2.1 | @ MX 5 in.example"
  tab = open_move("{site} | www CNAME @", "{site} | www A 192.0.2.2")
  tab.click(css("summary", text: "Also differs: MX"))
  expect tab.texts(css("details li")) == ["alias of x.example", "MX 5 in.example", "no answer"]
}

test "names that a new record cuts off from a wildcard are listed apart" {
  tab = open_move("* A 192.0.2.1", "* A 192.0.2.1 | key.shop TXT x")
  expect tab.texts(css("section[aria-label='Names that neither list has'] h3"))
    == ["shop.x.example", "*.shop.x.example", "*.key.shop.x.example"]
}

test "mail that only a wildcard answers for is decided apart from the websites" {
  tab = open_move("@ MX 10 mail | * A 192.0.2.1", "@ MX 10 mail | * A 192.0.2.2")
  mail = "mail.x.example Address"
  expect tab.texts(css("section[aria-label='Email'] h3")) == ["mail.x.example"]
  expect in_card(tab, mail, ".headline")
    == ["Mail for x.example would be delivered to a different server."]

  tab.click("This is intended: *.x.example Address")
  expect not tab.is_visible("See the plan")
  tab.click("Copy the old record: {mail}")
  expect in_card(tab, mail, ".copied li") == ["mail A 192.0.2.1"]
}

test "a short mail name with a dot in it is flagged if the new list has dropped its address" {
  tab = open_move("@ MX 10 mail.eu | mail.eu A 192.0.2.1", "@ MX 10 mail.eu")
  expect tab.texts(css(".flags b")) == ["Mail leads nowhere."]
  expect tab.texts(css(".difference h3")) == ["mail.eu.x.example"]

  tab.click("Copy the old record: mail.eu.x.example Address")
  expect tab.count(css(".flags li")) == 0 and tab.is_visible("1 of 1 settled")
}

test "webmail counts as Email" {
  tab = open_move("webmail A 192.0.2.1", "webmail A 192.0.2.2")
  expect tab.texts(css(".group h2")) == ["Email"]
}

// Each name's address changes.
fn open_moving(names: [Text], domain: Str) -> BrowserTab {
  open_move(
    names.map(name => "{name} 3600 A 203.0.113.10").join(" | "),
    names.map(name => "{name} 3600 A 198.51.100.7").join(" | "),
    domain: domain,
  )
}

test "the names that mail apps use say so, and the others still speak of visitors" {
  apps: List<Text> = ["autoconfig", "autodiscover", "mail", "autoconfig.shop"]
  tab = open_moving(apps + ["@", "webmail", "www.mail"], "acme.example")
  for name in apps {
    expect in_card(tab, "{name}.acme.example Address", ".headline")
      == ["Mail apps would be sent to a different server."]
  }

  for name in ["acme.example", "webmail.acme.example", "www.mail.acme.example"] {
    expect in_card(tab, "{name} Address", ".headline")
      == ["Visitors would be sent to a different server."]
  }
}

test "a domain that's called mail has visitors too" {
  expect open_moving(["@"], "mail.example").texts(css(".headline"))
    == ["Visitors would be sent to a different server."]
}

test "a mail app's name that comes or goes is worded as any other is" {
  expect open_move("autoconfig A 192.0.2.1", "mail A 192.0.2.1").texts(css(".headline"))
    == ["This name would stop leading anywhere.", "This name would start to lead somewhere."]
}
