import ./helpers { zone_of }
import ./move/review { Decisions }
import ./move/timing { Handover }

fn entries_for(old_lines: Str, new_lines: Str, handover: Handover) -> List<Entry> {
  fresh = Review(zone_of(old_lines), zone_of(new_lines), Decisions {})
  review = Review(
    fresh.old_zone,
    fresh.new_zone,
    fresh.deciding(fresh.differences.map(it => it.subject), :intended),
  )
  settings = plan.Settings {
    start: 0,
    switch: none,
    handover,
    short_ttl: 300,
    registry_ttl: 7200,
    margin: 0,
  }

  entries(plan.make(review, settings) else panic("it's settled"), review)
}

fn titles(handover: Handover) -> List<(Int, Text)> {
  entries_for("@ NS ns.example. | @ A 192.0.2.1", "@ A 192.0.2.2", handover)
    .map(it => (it.at, copy it.title))
}

expect titles(:same_servers) == [
  (0, "Lower these TTLs to 300 at the old host"),
  (3600, "Switch: replace the records with the settled list"),
  (3900, "Check that everything works"),
  (3900, "Retire 192.0.2.1"),
]

expect titles(:new_host_only) == [
  (0, "Load the settled list at the new host"),
  (0, "Switch: change the name servers at the registrar"),
  (10_800, "Close the old DNS service"),
  (14_400, "Check that everything works"),
  (14_400, "Retire 192.0.2.1"),
]

test "an address that may be on a machine that stays is pointed out" {
  mail = "mail A 192.0.2.1"
  found = entries_for("@ A 192.0.2.1 | @ AAAA ::1 | {mail}", mail, :same_servers)
  expect found.first_where(it => it.phase is :retire)?.items == [
    "::1, which served example.com. It may be the same machine as 192.0.2.1, which must stay on",
  ]
}

test "a mail name that's dropped while its MX record may be remembered is pointed out" {
  (old_lines, moved) = ("@ MX 10 mail | mail A 192.0.2.1", "@ MX 10 in.example.")
  warning = "can still send mail to mail.example.com, which will have no address"
  expect entries_for(old_lines, moved, :same_servers)[1].detail.contains(warning)
  expect not entries_for(old_lines, moved + " | mail A 192.0.2.1", :same_servers)[1].detail
    .contains(warning)
}
