import ../helpers { listed, named, zone_of }

fn whole(spelling: Str) -> Restoration {
  Restoration { subject: Subject { name: named(spelling), topic: none } }
}

fn part(spelling: Str, topic: Topic) -> Restoration {
  Restoration { subject: Subject { name: named(spelling), topic } }
}

fn restored(old_lines: Str, new_lines: Str, restorations: [Restoration]) -> Text {
  listed(restore(zone_of(old_lines), zone_of(new_lines), restorations).records)
}

test "copying one topic leaves the name's others as the new host has them" {
  old_lines = `@ A 192.0.2.1 | @ TXT "v=spf1 a" | @ TXT "old"`
  new_lines = `@ A 192.0.2.2 | @ TXT "v=spf1 mx" | @ TXT "new"`
  expect restored(old_lines, new_lines, [part("@", :text)])
    == `@ A 192.0.2.2 | @ TXT "old" | @ TXT "v=spf1 mx"`
  expect restored(old_lines, new_lines, [Restoration { ..part("@", :text), keeps_new: true }])
    == `@ A 192.0.2.2 | @ TXT "new" | @ TXT "old" | @ TXT "v=spf1 mx"`
}

test "copying an answer of nothing removes the new record" {
  expect restored("", "extra A 192.0.2.2", [part("extra", :address)]) == ""
}

test "an alias and plain records replace each other" {
  (alias, plain) = ("www CNAME a.example.", `www A 192.0.2.2 | www TXT "x"`)
  expect restored(alias, plain, [whole("www")]) == alias
  expect restored(plain, alias, [whole("www")]) == plain
}

test "an answer that came from a wildcard is written under the name" {
  expect restored("* A 192.0.2.1", `shop TXT "x"`, [part("shop", :address)])
    == `shop A 192.0.2.1 | shop TXT "x"`
}

test "a copied record doesn't cut its name off from the new wildcard" {
  expect restored(`shop TXT "x"`, "* A 192.0.2.2", [part("shop", :text)])
    == `* A 192.0.2.2 | shop A 192.0.2.2 | shop TXT "x"`
}

test "an alias is written out only if its target has moved" {
  old_lines = "web A 192.0.2.1 | mail CNAME web | smtp CNAME mail"
  new_lines = "web A 192.0.2.2"
  expect restored(old_lines, new_lines, [whole("smtp"), whole("mail")])
    == "mail A 192.0.2.1 | smtp CNAME mail.example.com. | web A 192.0.2.2"
  expect restored(old_lines, new_lines, [whole("mail"), part("web", :address)])
    == "mail CNAME web.example.com. | web A 192.0.2.1"
}

test "an alias that led out of the domain is pointed straight there" {
  expect restored("a CNAME b | b CNAME old.example.", "a CNAME b | b CNAME new.example.", [
    whole("a"),
  ]) == "a CNAME old.example. | b CNAME new.example."
  expect restored("@ ALIAS old.example. | a CNAME @", "@ A 192.0.2.2", [whole("a")])
    == "@ A 192.0.2.2 | a ALIAS old.example."
}

test "a wildcard's alias or delegation isn't written beside a copied record" {
  wildcard = each("* CNAME a.example.", "* NS a.example.")
  expect restored("shop A 192.0.2.1", wildcard, [part("shop", :address)])
    == "{wildcard} | shop A 192.0.2.1"
}

test "an address that a wildcard's delegation hid isn't given to the name server that's copied" {
  expect restored("* NS ns1 | * A 192.0.2.1", "ns1 A 192.0.2.2", [whole("ns1")])
    == "ns1 NS ns1.example.com."
}
