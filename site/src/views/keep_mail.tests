// What "Keep the mail where it is" does to the differences and the settled list.
import test_tabs { BrowserTab, css }
import ./driver { in_card, keep_mail, new_host, old_host, open_move, open_step }

with test_tabs

fn open_kept(old_lines: Str, new_lines: Str) -> BrowserTab {
  tab = open_move("{old_host} | {old_lines}", "{new_host} | {new_lines}", domain: "acme.example")
  tab.click(keep_mail)
  tab
}

test "it's only offered if the old list has an MX record, and is off at first" {
  has_mx = each(false, true)
  tab = open_move(if has_mx { "@ MX 10 in.example" } else { "@ A 192.0.2.1" }, "@ MX 10 in.example")
  expect tab.is_visible(keep_mail) == has_mx
  if has_mx { expect tab.attribute(keep_mail, "aria-pressed") == "false" }
}

test "it's saved with the move, follows later edits, and leaves nothing to press" {
  (mail, title) = ("@ MX 10 in | in A 203.0.113.10", "in.acme.example Address")
  tab = open_kept(mail, mail)
  tab.reload()
  tab.type("New host's records", "@ MX 10 in\nin A 198.51.100.7")
  open_step(tab, "Differences")
  expect tab.attribute(keep_mail, "aria-pressed") == "true"
  expect in_card(tab, title, ".verdict") == ["Mail kept"]
  expect in_card(tab, title, ".copied li") == ["in A 203.0.113.10"]
  expect in_card(tab, title, "button") == []

  tab.click(keep_mail)
  expect in_card(tab, title, ".verdict") == ["To decide"]
    and in_card(tab, title, "button").size == 2
}

test "mail that can't be kept says so, and can't be marked as intended" {
  tab = open_kept(
    "@ MX 10 in.corp | in.corp A 203.0.113.10",
    "@ MX 10 in.corp | corp NS ns.new.example.",
  )
  title = "in.corp.acme.example"
  expect in_card(tab, title, ".alert")[0].starts_with("The mail can't be kept yet")
  expect in_card(tab, title, "button") == []
  tab.click("Copy the old record: corp.acme.example")
  expect in_card(tab, title, ".verdict") == ["Mail kept"]
}
