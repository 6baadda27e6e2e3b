// What "Keep the mail where it is" does to the differences and the settled list.
import test_tabs { BrowserTab, css }
import ./driver { in_card, keep_mail, new_host, old_host, open_move, open_step }

with test_tabs

fn open_kept(old_lines: Str, new_lines: Str) -> BrowserTab {
  tab = open_move("{old_host} | {old_lines}", "{new_host} | {new_lines}", domain: "acme.example")
  tab.click(keep_mail)
  tab
}

test "it's only offered if the old list has an MX record, and is off at first" {
  has_mx = each(false, true)
  tab = open_move(if has_mx { "@ MX 10 in.example" } else { "@ A 192.0.2.1" }, "@ MX 10 in.example")
  expect tab.is_visible(keep_mail) == has_mx
  if has_mx { expect tab.attribute(keep_mail, "aria-pressed") == "false" }
}

test "it's saved with the move, follows later edits, and leaves nothing to press" {
  (mail, title) = ("@ MX 10 in | in A 203.0.113.10", "in.acme.example Address")
  tab = open_kept(mail, mail)
  tab.reload()
  tab.type("New host's records", "@ MX 10 in\nin A 198.51.100.7")
  open_step(tab, "Differences")
  expect tab.attribute(keep_mail, "aria-pressed") == "true"
  expect in_card(tab, title, ".verdict") == ["Mail kept"]
  expect in_card(tab, title, ".copied li") == ["in A 203.0.113.10"]
  expect in_card(tab, title, "button") == []

  tab.click(keep_mail)
  expect in_card(tab, title, ".verdict") == ["To decide"]
    and in_card(tab, title, "button").size == 2
}

test "mail that can't be kept says so, and can't be marked as intended" {
  tab = open_kept(
    "@ MX 10 in.corp | in.corp A 203.0.113.10",
    "@ MX 10 in.corp | corp NS ns.new.example.",
  )
  title = "in.corp.acme.example"
  expect in_card(tab, title, ".alert")[0].starts_with("The mail can't be kept yet")
  expect in_card(tab, title, "button") == []
  tab.click("Copy the old record: corp.acme.example")
  expect in_card(tab, title, ".verdict") == ["Mail kept"]
}

// The settled list's table, without its TTLs and sources.
fn settled_list(tab: BrowserTab) -> List<Text> {
  open_step(tab, "Settled list")
  cells = tab.texts(css("tbody td"))
  List.filled_by(cells.size / 5, row => cells[row * 5..row * 5 + 3].join(" "))
}

test "mail that went to the domain itself is given a name, which shows wherever it's listed" {
  tab = open_kept("@ 3600 MX 10 @", "")
  expect tab.texts(css(".group h2")) == ["Email"]
  expect tab.texts(css(".difference h3")) == ["acme.example", "acme.example", "mail.acme.example"]
  expect tab.texts(css(".verdict")) == ["To decide", "Mail kept", "Mail kept"]
  expect tab.texts(css(".copied li")) == ["@ MX 10 mail.acme.example.", "mail A 203.0.113.10"]
  expect in_card(tab, "mail.acme.example Address", ".headline")
    == ["This changes so that the mail stays on its old servers."]
  expect tab.texts(css(".journey.mail .fate")) == ["Stays"]

  open_step(tab, "Settled list")
  expect tab.texts(css("tbody .badge"))
    == ["From the new list", "From the new list", "Mail kept", "Mail kept"]
  open_step(tab, "All answers")
  expect tab.texts(css("tbody .badge")) == ["To decide", "Mail kept", "Mail kept"]
}

test "if the new list has a mail name, that's left to decide, and the mail gets the next" {
  tab = open_kept("@ 3600 MX 10 @", "mail 3600 A 198.51.100.7")
  expect tab.texts(css(".difference.open h3")) == ["acme.example", "mail.acme.example"]
  expect settled_list(tab)[2..]
    == ["@ MX 10 mail2.acme.example.", "mail A 198.51.100.7", "mail2 A 203.0.113.10"]
}
