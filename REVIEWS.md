# Reviews

The ticket "Late changes and misread lists make the plan unsafe" settled both of the reviews below. What they found has been fixed, or else stays, and is among the README's limits if it can harm a customer.

## 2027-01-09, at cb8d4db

I read the spec, the README, the rules and the claims, and drove the page through page tests that aren't committed. I tried ticking and unticking working hours around the start, five odd time zones and clock changes, a start in 2199, kept mail with SRV, SPF and equal-priority MX records, other spellings, a panel's table, one zone file inside another, the README's limits, two tabs, a reload and full storage. A pasted list of 1,000 records, with the mail kept and the box ticked, reached a plan in under ten seconds. I didn't try printing, or a larger list.

Below, the domain is acme.example, dates are in March 2027, the device is on UTC, settings are the defaults, and `|` separates lines. OLD is `@ 3600 A 203.0.113.10 | @ 3600 NS ns.old.example.` and NEW is `@ 3600 A 198.51.100.7 | @ 3600 NS ns.new.example.`

### Bugs, worst first

**1. Unticking working hours after the start can bring the switch forward, and makes the old server overdue for retirement.**
- Input: OLD and NEW, marked as intended. With the box unticked, set the start to Friday 5th at 16:15. At 16:20, tick the box. The plan now has the switch on Monday 8th at 09:00, and retires 203.0.113.10 at 10:05. Switch then, and at 09:01 untick the box.
- Right: the switch stays on Monday at 09:00, or the plan is held back. The README says "Unticking it after the start doesn't bring the suggested switch forward." Old answers last until 09:05, and the old name servers are remembered until Wednesday.
- Seen: the switch goes back to Friday 17:15, "Retire 203.0.113.10" to Friday 18:20, and "Close the old DNS service" to Sunday 18:15. Both look overdue while they're still in use. Nothing says that the switch has moved.
- The start is at most 15 minutes away by default, so it's easy to tick the box after it. A test in working_hours.tests expects this, as does the README's "undoing the change brings it back", so the README disagrees with itself.

**2. A subdomain's zone file, pasted below its parent's, gives the domain a second SOA record and brings the last check a day too soon.**
- Input: the old list is `$ORIGIN acme.example. | $TTL 3600 | @ 86400 SOA ns.old.example. admin 1 3600 600 86400 86400 | @ NS ns.old.example. | @ A 203.0.113.10 | shop NS ns.kid.example.` and then `$ORIGIN shop.acme.example. | @ SOA ns.kid.example. admin 1 3600 600 86400 60 | @ A 203.0.113.25`. The new list is the same, with `blog A 198.51.100.9` in the parent. Mark that as intended, and start on Monday at 09:00.
- Right: "Check that everything works" is on Tuesday at 09:00, as it is without the subdomain's lines, since "no such name" for `blog` is remembered for a day. Refusing those lines would be right too.
- Seen: it's on Monday at 09:01, and says "Every old answer has expired by now." The downloaded zone file has two SOA records at `@`, so it isn't a valid zone. There's no note, flag or unread line. The README takes it that such a zone isn't pasted, but the page doesn't say so.

**3. A `#` comment after a quoted TXT value becomes part of the record.**
- Input: the old list is OLD and `# mail | @ 3600 TXT "v=spf1 a -all" # web server`. The new list is OLD. Copy the old SPF record.
- Right: the policy is `v=spf1 a -all`, since the page takes `# mail` as a comment, or else the line is reported as unread.
- Seen: the settled list has `"v=spf1 a -all#webserver"`, which voids the policy. There's no note or flag.

**4. The forecast says that kept mail moves, when only the order of its servers differs.**
- Input: OLD and NEW, each with `@ 3600 MX 10 @ | @ 3600 MX 10 backup | backup 3600 A 192.0.2.5`. Keep the mail.
- Right: "@acme.example Stays". It goes to the same two addresses at the same priority, and the spec says that order is never a difference.
- Seen: "@acme.example Moves", from "203.0.113.10 +1" to "192.0.2.5 +1", beside cards that say "Mail kept". Renaming two equal MX hosts so that they sort the other way does the same without the button.

### For the owner to decide

I saw each of these. They follow the README or fall outside it, and could still hurt a customer. In the first three, the mail is kept and the website moves from OLD to NEW.

- **Should a mail SRV record follow the website when the MX record already points at `mail`?** With `@ MX 10 mail | mail A 203.0.113.10 | _imaps._tcp SRV 0 0 993 @` in both lists, the SRV record stays on the domain, with no card or warning. It's only repointed when the page itself gives the mail a name, though the ticket's "a name of its own" could mean this too. One that points at `www CNAME @` also follows the website.
- **Should repointing an MX record warn of MTA-STS and DANE?** `@ MX 0 @` becomes `@ MX 0 mail` with no word about `_mta-sts TXT` or `_25._tcp TLSA`. Senders that enforce a policy which names only the old host would refuse to deliver, and the TLSA record no longer applies.
- **Should SPF be kept in more cases?** In each of these, the old server loses its right to send, with no term added and no warning:
  - The policy is `include:_spf.acme.example`, and that has `a:acme.example`.
  - A subdomain has `MX 0 @` and its own policy, `v=spf1 a:acme.example -all`.
  - The policy is `v=spf1 a -all`, and the MX record points at an outside filter.
  - Only the new list has a policy, `v=spf1 include:new.example -all`, which is marked as intended.
- **Should a change after the start say to load the new host again?** Mark a new MX record as intended, let the start pass, and then keep the mail. "Load the settled list at the new host" stays in the past, and the switch only updates the old host. So the new host would serve the MX record that was turned down.
- **Should a table's Status column be read?** An MX row that's "Disabled" in the new list counts as live, and the page says "Both hosts give the same answers".
- **The README's limits hold as written, and three give no warning.** `MX 10 mail.eu` with no such record shows "Stays". An outside ALIAS with a TTL of 60 is retired by that TTL. Kept mail for a name with no MX record follows that name, and its old server is retired.

## 2027-01-09, a second review, at e2fac07

I looked where the review above didn't, mostly by driving the released page in Chromium. The code hasn't changed since, so its four bugs stand. I tried edits after the switch, tables with other columns, comments, DS records, mail under an alias, printing in light and dark, and a second calendar download.

These showed nothing wrong: opening files (CRLF with a byte order mark, UTF-16, Latin-1, and one cut short), an emptied start, and an SPF policy as both a TXT and an SPF record. Three pairs of lists with 2,000 to 3,000 records each took under four seconds for each action, and survived a reload. Some 300 random pairs with stray characters, decided at random, gave no panic, and their zone files read back the same, but for bug 5. I didn't try another browser, or a phone's width.

The shorthand is as above, and `→` is a tab.

### Bugs, worst first

**1. An edit after the switch makes a server that's still in use overdue for retirement.**
- Input: OLD and NEW, each with `shop 300 A 203.0.113.25`. Mark the difference as intended, and start on Monday 1st at 09:15. The plan switches at 10:15, and has 203.0.113.25 under "Don't switch these off". On Friday, change `shop` to 198.51.100.8 in the new list, and mark that as intended.
- Right: the plan is held back, as it is if `shop` has a TTL of 3600, or it waits for a new switch. No step has changed `shop` at either host, so every answer still leads to 203.0.113.25. The spec says that no server is retired before its last answer could have expired.
- Seen: "Retire 2 old servers" on Monday at 11:20 now lists 203.0.113.25, and says "The last answer that leads to them has expired". The only notice is the usual one, that the times are too early "unless you began then, and lowered every TTL as it's listed now". Both were done.
- It happens whenever the edit leaves no TTL to lower: at 300, which is what "Auto" is read as, and at 3600 too if the old host can't be edited. The README only promises to hold a plan back for groundwork, and doesn't list this among its limits.

**2. A table's columns that the page doesn't know are dropped, even when they hold part of the record.**
- Input: the old list is `Type→Service→Protocol→Name→Priority→Weight→Port→Target→TTL | SRV→_autodiscover→_tcp→@→0→0→443→mail.post.example→3600`, as from a panel that gives an SRV record's parts separately. The new list is NEW. Copy the old SRV record.
- Right: the settled list has it at `_autodiscover._tcp`, under Email, or the row is reported as unread.
- Seen: it's an SRV record of acme.example itself, under "Everything else", with no note. The zone file has `@ 3600 IN SRV 0 0 443 mail.post.example.`, so mail apps lose the record. If the new list is the same table with `_sip` for `_autodiscover`, "Both hosts give the same answers".
- Input: the old list is `Name→Type→Value→TTL (sec) | @→A→203.0.113.10→604800 | @→NS→ns.old.example→3600`, and the new list is NEW. Mark it as intended, and start on Monday 1st at 09:00.
- Right: the server is retired on Monday 8th at 10:05, as it is under the heading `TTL`, or there's no plan.
- Seen: it's retired on Tuesday 2nd at 10:05, almost six days before its answers expire. The plan has no warning. A note under Records says that the records "have no TTL, so 86400 seconds is assumed, to be safe".

**3. An old list with the domain's own DS record is taken to be unsigned.**
- Input: the old list is OLD and `@ 86400 DS 2371 13 2` with a 64-digit digest, as a lookup of the domain gives it. The new list is NEW. Mark both differences as intended, and start on Monday 1st at 09:00.
- Right: the plan first removes the DS record at the registrar, warns of DNSSEC, and switches on Wednesday, as it does for a DNSKEY record. The README says that the old list's DNSSEC records tell that it's signed.
- Seen: the card says only "This answer would be gone." The plan changes the name servers on Tuesday, with no such step or warning. The DS record is then still at the registrar, so resolvers that check it would reject the website and the mail.

**4. A comment can change how the whole list is read, and void its SPF policy.**
- Input: the old list is `# SOA left out`, OLD and `@ 3600 TXT v=spf1 a -all`. The new list is OLD. Copy the old record.
- Right: the settled list has `"v=spf1 a -all"`, as it does without the comment.
- Seen: the list is "Detected: zone file", the card is under "Everything else", and the settled list has `"v=spf1a-all"`, with no note or flag. An `MX 10 mx.post.co.uk` in such a list gets the domain added, though that's flagged.

**5. An SVCB parameter with a space or a semicolon in it is written without its quotes.** This is rare.
- Input: a list has `_s._tcp SVCB 1 www dohpath="/q{?dns}" key9="a b;c"`, and it's in the settled list. Download the zone file.
- Right: `key9` keeps its value.
- Seen: the file has `key9=a b;c`. The page itself reads that back as `key9=a` and a parameter `b`.

### For the owner to decide

I saw each of these. They follow the README or fall outside it, and could still hurt a customer.

- **Should a name that loses its MX records to a CNAME be under Email?** The old list has `shop A 203.0.113.25 | shop MX 10 in.post.example.`, and the new one `shop CNAME stores.tills.example.` The card is under "Websites and apps" and says "Visitors would be sent to a different server", with the MX folded under "Also differs". "All 2 are intended" accepts it, though Email has no such button. The forecast says that the mail "Moves", and the plan retires in.post.example with no warning.
- **Should a DKIM key behind an alias be kept with the mail?** With `k._domainkey CNAME key` in both lists, a changed `key TXT` is under "Everything else". It says only "This answer would change", and keeping the mail doesn't copy it.
- **Should the plan warn before it retires an address that the SPF policy still lists?** With `@ MX 0 srv7.old.example. | @ TXT "v=spf1 ip4:203.0.113.10 -all"` and the mail kept, it says to retire 203.0.113.10 and keep srv7.old.example. On shared hosting those are often one machine. The README gives this limit, but the page doesn't.
- **Should the page ask whether the domain is signed?** A list with no DNSSEC records gets a plan that changes the name servers with no word of DNSSEC, and there's no setting for it. A panel's list seldom shows those records.
- **Should the zone file raise the SOA's serial?** If the name servers stay, it has the old list's serial, even when the new list has a higher one. Secondary servers wouldn't fetch it, and would go on giving the old answers after the old server is retired.
- **Should an MX record that points at an address with a last dot be flagged?** `@ MX 10 203.0.113.10.` counts as another domain, and shows "Stays". The plan then says both "Retire 203.0.113.10" and not to switch it off.
- **Should a printed plan say that its start has passed?** The page and both downloads do, but the printout leaves that out.
- **Should a second calendar download say to delete the first?** Its events have new ids, so after a move is put off, the earlier "Retire" events would stay in the calendar.
