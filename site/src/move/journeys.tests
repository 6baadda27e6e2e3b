import ../helpers { zone_of }

fn mail_journey(from: Str, to: Str) -> (Fate, List<Text>) {
  journey = between(zone_of(from), zone_of(to)).first_where(it => it.traffic is :mail)
    else panic("there's mail")
  (journey.fate(), journey.after)
}

const own_server = "@ MX 10 mail | mail A 192.0.2.1"

expect mail_journey(own_server, "@ MX 5 mx | mx A 192.0.2.1") == (:stays, ["192.0.2.1"])

expect mail_journey(own_server, "@ MX 20 a.example. | @ MX 9 b.example.")
  == (:moves, ["b.example", "a.example"])

expect mail_journey(own_server, "@ A 192.0.2.2") == (:moves, ["192.0.2.2"])
expect mail_journey(own_server, each("@ MX 10 mail", "@ MX 0 . | @ A 192.0.2.2")) == (:breaks, [])
expect mail_journey("", own_server) == (:starts, ["192.0.2.1"])

expect mail_journey(own_server, "@ MX 10 mail | mail NS ns.example.")
  == (:moves, ["mail.example.com"])
