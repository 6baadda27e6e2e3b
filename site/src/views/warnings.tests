// The warnings above a plan, which change none of its times.
import test_tabs { css }
import ../lists { new_site, old_site }
import ./driver { open_acme_plan, open_step, replan, schedule, warnings_about }

with test_tabs

const own_mail = "@ 3600 MX 10 mail | mail 3600 A 203.0.113.10"

fn with_policy(site: Str, terms: Str) -> Text {
  "{site} | {own_mail} | @ 3600 TXT \"v=spf1 {terms}\""
}

test "a policy that stops allowing the mail server when the website moves is warned of" {
  old_lines = with_policy(old_site, "a -all")
  tab = open_acme_plan(old_lines, with_policy(new_site, "a -all"))
  expect warnings_about(tab, "SPF") == [
    "The SPF policy no longer allows 203.0.113.10, which the MX records lead to. If that server sends"
      + " the domain's mail, add it to the policy, or the mail may be rejected.",
  ]
  expect schedule(tab)[2] == "Mon 10:00 AM Switch"
  open_step(tab, "Differences")
  expect tab.texts(css(".difference h3")) == ["acme.example"]
  expect tab.texts(css(".difference .badge")) == ["Address"]
}

test "one that still allows it isn't" {
  terms = each("a mx -all", "a ip4:203.0.113.0/24 -all")
  tab = open_acme_plan(with_policy(old_site, "a -all"), with_policy(new_site, terms))
  expect warnings_about(tab, "SPF") == []
}

const shared_name = "{old_site} | @ 3600 MX 10 @"

test "a remembered MX record that would send mail to the new web server is warned of" {
  tab = open_acme_plan(shared_name, "{new_site} | {own_mail}")
  expect warnings_about(tab, "remembered MX") == [
    "A remembered MX record can send mail to 198.51.100.7, which acme.example will lead to. To be"
      + " safe, change the MX record in an earlier move, or have that server accept the mail.",
  ]
  expect schedule(tab)[2] == "Mon 10:00 AM Switch"
}

test "it isn't if the mail goes there anyway" {
  tab = open_acme_plan(shared_name, "{new_site} | @ 3600 MX 10 mail | mail 3600 A 198.51.100.7")
  expect warnings_about(tab, "remembered MX") == []
}

test "a server is only retired with a warning until the old list has its NS records" {
  (old_lines, new_lines) =
    ("{old_site} | ns1 3600 A 203.0.113.10", "{new_site} | @ 3600 NS ns.new.example.")
  tab = open_acme_plan(old_lines, new_lines)
  expect warnings_about(tab, "no NS records") == [
    "The old list has no NS records for acme.example, so 203.0.113.10 may be a name server too. Add"
      + " those records to the old list before you retire anything. If the panel hides them, ask the registrar.",
  ]
  expect schedule(tab).has("Mon 11:05 AM Retire 203.0.113.10")

  replan(tab, "{old_lines} | @ 3600 NS ns1", new_lines)
  expect warnings_about(tab, "no NS records") == []
  expect schedule(tab).has("Wed 11:00 AM Retire 203.0.113.10")
}
