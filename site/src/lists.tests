// Records that many tests paste, with a "|" between their lines.

// A website that moves, and then the same with its name servers.
pub const old_site = "@ 3600 A 203.0.113.10"
pub const new_site = "@ 3600 A 198.51.100.7"
pub const old_host = "{old_site} | @ 3600 NS ns.old.example."
pub const new_host = "{new_site} | @ 3600 NS ns.new.example."

pub const shared_mail = `@ 14400 MX 0 @ | mail 14400 CNAME @ | @ 3600 TXT "v=spf1 a -all"`

pub const outsourced_mail =
  `@ 3600 MX 1 in.post.example. | @ 3600 TXT "v=spf1 include:post.example -all"`
    + ` | k._domainkey 3600 TXT "p=AB"`

pub const panel_mail =
  `@ 3600 MX 0 @ | @ 3600 TXT "v=spf1 a mx -all" | web._domainkey 3600 TXT "p=CD"`
