# Reviews

## 2027-01-09, at cb8d4db

I read the spec, the README, the rules and the claims, and drove the page through page tests that aren't committed. I tried ticking and unticking working hours around the start, five odd time zones and clock changes, a start in 2199, kept mail with SRV, SPF and equal-priority MX records, other spellings, a panel's table, one zone file inside another, the README's limits, two tabs, a reload and full storage. A pasted list of 1,000 records, with the mail kept and the box ticked, reached a plan in under ten seconds. I didn't try printing, or a larger list.

Below, the domain is acme.example, dates are in March 2027, the device is on UTC, settings are the defaults, and `|` separates lines. OLD is `@ 3600 A 203.0.113.10 | @ 3600 NS ns.old.example.` and NEW is `@ 3600 A 198.51.100.7 | @ 3600 NS ns.new.example.`

### Bugs, worst first

**1. Unticking working hours after the start can bring the switch forward, and makes the old server overdue for retirement.**
- Input: OLD and NEW, marked as intended. With the box unticked, set the start to Friday 5th at 16:15. At 16:20, tick the box. The plan now has the switch on Monday 8th at 09:00, and retires 203.0.113.10 at 10:05. Switch then, and at 09:01 untick the box.
- Right: the switch stays on Monday at 09:00, or the plan is held back. The README says "Unticking it after the start doesn't bring the suggested switch forward." Old answers last until 09:05, and the old name servers are remembered until Wednesday.
- Seen: the switch goes back to Friday 17:15, "Retire 203.0.113.10" to Friday 18:20, and "Close the old DNS service" to Sunday 18:15. Both look overdue while they're still in use. Nothing says that the switch has moved.
- The start is at most 15 minutes away by default, so it's easy to tick the box after it. A test in working_hours.tests expects this, as does the README's "undoing the change brings it back", so the README disagrees with itself.

**2. A subdomain's zone file, pasted below its parent's, gives the domain a second SOA record and brings the last check a day too soon.**
- Input: the old list is `$ORIGIN acme.example. | $TTL 3600 | @ 86400 SOA ns.old.example. admin 1 3600 600 86400 86400 | @ NS ns.old.example. | @ A 203.0.113.10 | shop NS ns.kid.example.` and then `$ORIGIN shop.acme.example. | @ SOA ns.kid.example. admin 1 3600 600 86400 60 | @ A 203.0.113.25`. The new list is the same, with `blog A 198.51.100.9` in the parent. Mark that as intended, and start on Monday at 09:00.
- Right: "Check that everything works" is on Tuesday at 09:00, as it is without the subdomain's lines, since "no such name" for `blog` is remembered for a day. Refusing those lines would be right too.
- Seen: it's on Monday at 09:01, and says "Every old answer has expired by now." The downloaded zone file has two SOA records at `@`, so it isn't a valid zone. There's no note, flag or unread line. The README takes it that such a zone isn't pasted, but the page doesn't say so.

**3. A `#` comment after a quoted TXT value becomes part of the record.**
- Input: the old list is OLD and `# mail | @ 3600 TXT "v=spf1 a -all" # web server`. The new list is OLD. Copy the old SPF record.
- Right: the policy is `v=spf1 a -all`, since the page takes `# mail` as a comment, or else the line is reported as unread.
- Seen: the settled list has `"v=spf1 a -all#webserver"`, which voids the policy. There's no note or flag.

**4. The forecast says that kept mail moves, when only the order of its servers differs.**
- Input: OLD and NEW, each with `@ 3600 MX 10 @ | @ 3600 MX 10 backup | backup 3600 A 192.0.2.5`. Keep the mail.
- Right: "@acme.example Stays". It goes to the same two addresses at the same priority, and the spec says that order is never a difference.
- Seen: "@acme.example Moves", from "203.0.113.10 +1" to "192.0.2.5 +1", beside cards that say "Mail kept". Renaming two equal MX hosts so that they sort the other way does the same without the button.

### For the owner to decide

I saw each of these. They follow the README or fall outside it, and could still hurt a customer. In the first three, the mail is kept and the website moves from OLD to NEW.

- **Should a mail SRV record follow the website when the MX record already points at `mail`?** With `@ MX 10 mail | mail A 203.0.113.10 | _imaps._tcp SRV 0 0 993 @` in both lists, the SRV record stays on the domain, with no card or warning. It's only repointed when the page itself gives the mail a name, though the ticket's "a name of its own" could mean this too. One that points at `www CNAME @` also follows the website.
- **Should repointing an MX record warn of MTA-STS and DANE?** `@ MX 0 @` becomes `@ MX 0 mail` with no word about `_mta-sts TXT` or `_25._tcp TLSA`. Senders that enforce a policy which names only the old host would refuse to deliver, and the TLSA record no longer applies.
- **Should SPF be kept in more cases?** In each of these, the old server loses its right to send, with no term added and no warning:
  - The policy is `include:_spf.acme.example`, and that has `a:acme.example`.
  - A subdomain has `MX 0 @` and its own policy, `v=spf1 a:acme.example -all`.
  - The policy is `v=spf1 a -all`, and the MX record points at an outside filter.
  - Only the new list has a policy, `v=spf1 include:new.example -all`, which is marked as intended.
- **Should a change after the start say to load the new host again?** Mark a new MX record as intended, let the start pass, and then keep the mail. "Load the settled list at the new host" stays in the past, and the switch only updates the old host. So the new host would serve the MX record that was turned down.
- **Should a table's Status column be read?** An MX row that's "Disabled" in the new list counts as live, and the page says "Both hosts give the same answers".
- **The README's limits hold as written, and three give no warning.** `MX 10 mail.eu` with no such record shows "Stays". An outside ALIAS with a TTL of 60 is retired by that TTL. Kept mail for a name with no MX record follows that name, and its old server is retired.
