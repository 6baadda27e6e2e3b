// What "Keep the mail where it is" does to the differences and the settled list.
import test_tabs { BrowserTab, css }
import ../lists { outsourced_mail, panel_mail, shared_mail }
import ./driver {
  in_card, intend_all, keep_mail, open_example, open_kept, open_move, open_step, settled_list,
}

with test_tabs

test "it's only offered if the old list has an MX record, and is off at first" {
  has_mx = each(false, true)
  tab = open_move(if has_mx { "@ MX 10 in.example" } else { "@ A 192.0.2.1" }, "@ MX 10 in.example")
  expect tab.is_visible(keep_mail) == has_mx
  if has_mx { expect tab.attribute(keep_mail, "aria-pressed") == "false" }
}

test "it's saved with the move, follows later edits, and leaves nothing to press" {
  (mail, title) = ("@ MX 10 in | in A 203.0.113.10", "in.acme.example Address")
  tab = open_kept(mail, mail)
  tab.reload()
  tab.type("New host's records", "@ MX 10 in\nin A 198.51.100.7")
  open_step(tab, "Differences")
  expect tab.attribute(keep_mail, "aria-pressed") == "true"
  expect in_card(tab, title, ".verdict") == ["Mail kept"]
  expect in_card(tab, title, ".copied li") == ["in A 203.0.113.10"]
  expect in_card(tab, title, "button") == []

  tab.click(keep_mail)
  expect in_card(tab, title, ".verdict") == ["To decide"]
    and in_card(tab, title, "button").size == 2
}

test "mail that can't be kept says so, and can't be marked as intended" {
  tab = open_kept(
    "@ MX 10 in.corp | in.corp A 203.0.113.10",
    "@ MX 10 in.corp | corp NS ns.new.example.",
  )
  title = "in.corp.acme.example"
  expect in_card(tab, title, ".alert")[0].starts_with("The mail can't be kept yet")
  expect in_card(tab, title, "button") == []
  tab.click("Copy the old record: corp.acme.example")
  expect in_card(tab, title, ".verdict") == ["Mail kept"]
}

test "mail that went to the domain itself is given a name, which shows wherever it's listed" {
  tab = open_kept("@ 3600 MX 10 @", "")
  expect tab.texts(css(".group h2")) == ["Email"]
  expect tab.texts(css(".difference h3")) == ["acme.example", "acme.example", "mail.acme.example"]
  expect tab.texts(css(".verdict")) == ["To decide", "Mail kept", "Mail kept"]
  expect tab.texts(css(".copied li")) == ["@ MX 10 mail.acme.example.", "mail A 203.0.113.10"]
  expect in_card(tab, "mail.acme.example Address", ".headline")
    == ["This changes so that the mail stays on its old servers."]
  expect tab.texts(css(".journey.mail .fate")) == ["Stays"]

  open_step(tab, "Settled list")
  expect tab.texts(css("tbody .badge"))
    == ["From the new list", "From the new list", "Mail kept", "Mail kept"]
  open_step(tab, "All answers")
  expect tab.texts(css("tbody .badge")) == ["To decide", "Mail kept", "Mail kept"]
}

test "if the new list has a mail name, that's left to decide, and the mail gets the next" {
  tab = open_kept("@ 3600 MX 10 @", "mail 3600 A 198.51.100.7")
  expect tab.texts(css(".difference.open h3")) == ["acme.example", "mail.acme.example"]
  expect settled_list(tab)[2..]
    == ["@ MX 10 mail2.acme.example.", "mail A 198.51.100.7", "mail2 A 203.0.113.10"]
}

test "a shared server keeps the mail, with only the website to decide, until a second press" {
  tab = open_kept(shared_mail, shared_mail)
  expect tab.texts(css(".difference.open h3")) == ["acme.example"]
  expect tab.texts(css(".difference.open .badge")) == ["Address"]
  intend_all(tab)
  tab.reload()
  expect settled_list(tab) == [
    "@ NS ns.new.example.",
    "@ A 198.51.100.7",
    "@ MX 0 mail.acme.example.",
    `@ TXT "v=spf1 ip4:203.0.113.10 a -all"`,
    "mail A 203.0.113.10",
    "mail MX 0 mail.acme.example.",
    `mail TXT "v=spf1 a -all"`,
  ]

  open_step(tab, "Differences")
  tab.click(keep_mail)
  expect tab.texts(css(".difference.open h3")) == ["mail.acme.example"]
  expect settled_list(tab) == [
    "@ NS ns.new.example.",
    "@ A 198.51.100.7",
    "@ MX 0 acme.example.",
    `@ TXT "v=spf1 a -all"`,
    "mail CNAME acme.example.",
  ]
}

test "a panel's own mail records give way to the old ones, and only its policy can be intended" {
  tab = open_kept(outsourced_mail, panel_mail)
  expect tab.texts(css(".difference.open h3")) == ["acme.example", "web._domainkey.acme.example"]
  expect in_card(tab, "acme.example MX", ".verdict") == ["Mail kept"]
  expect in_card(tab, "acme.example MX", "button") == []
  expect settled_list(tab)[2..5] == [
    "@ MX 1 in.post.example.",
    `@ TXT "v=spf1 include:post.example -all"`,
    `k._domainkey TXT "p=AB"`,
  ]

  open_step(tab, "Differences")
  tab.click("This is intended: acme.example SPF")
  expect settled_list(tab)[2..4] == ["@ MX 1 in.post.example.", `@ TXT "v=spf1 a mx -all"`]
}

test "webmail and a mail service stay too, unless they're meant to move" {
  tab = open_kept(
    "{shared_mail} | webmail 3600 A 203.0.113.10 | _imaps._tcp 3600 SRV 0 0 993 @",
    "{shared_mail} | webmail 3600 A 198.51.100.7",
  )
  expect settled_list(tab).has("webmail A 203.0.113.10")
  expect settled_list(tab).has("_imaps._tcp SRV 0 0 993 mail.acme.example.")
  open_step(tab, "Differences")
  expect in_card(tab, "webmail.acme.example Address", "p.muted").last()
    == "While the mail is kept, this is copied unless you decide otherwise."
  tab.click("This is intended: webmail.acme.example Address")
  expect settled_list(tab).has("webmail A 198.51.100.7")
}

test "in the example, it settles the three differences under Email" {
  tab = open_example()
  tab.click(keep_mail)
  expect tab.texts(css("section[aria-label='Email'] h3"))
      .map(it => it.replace(".hartleys.example", ""))
    == ["s1._domainkey", "inbound", "mail"]
  expect tab.texts(css("section[aria-label='Email'] .verdict"))
    == ["Old record copied", "Mail kept", "Mail kept"]
  expect tab.is_visible("3 of 10 settled")
}
