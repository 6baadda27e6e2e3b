// The move that a first visit opens with. Its new list has the mistakes that real ones have.

pub const domain = "hartleys.example"

pub const old_list = """
  $ORIGIN hartleys.example.
  $TTL 4h
  @          SOA    ns1.oldhost.example. admin (
                    2027010401 1d 2h 4w 1h )
  @       1d NS     ns1.oldhost.example.
  @       1d NS     ns2.oldhost.example.

  ; One server has both the website and the mail.
  @          A      203.0.113.10
  www        CNAME  @
  mail       CNAME  @
  @          MX     10 mail
  @          TXT    "v=spf1 ip4:203.0.113.10 -all"
  @          TXT    "search-verification=9fK2x"
  _dmarc     TXT    "v=DMARC1; " "p=quarantine"
  s1._domainkey TXT "v=DKIM1; k=rsa; p=MIGfMA0GCSq"

  orders     MX     10 inbound
  inbound    A      203.0.113.77
  shop    1d A      203.0.113.25
  help       CNAME  support
  support    CNAME  hartleys.desk.example.
  *.preview 1h A    203.0.113.40
  """

pub const new_list = """
  Hartleys.example 1d NS     a.newhost.example
  Hartleys.example 1d NS     b.newhost.example
  Hartleys.example 1h A      198.51.100.24
  Hartleys.example 1h MX     10 MAIL.hartleys.example
  Hartleys.example 1h TXT    newhost-site=4471
  Hartleys.example 1h TXT    v=spf1 ip4:203.0.113.10 -all
  *.preview        1h A      198.51.100.40
  _dmarc           1h TXT    v=DMARC1; p=quarantine
  help             1h CNAME  support
  mail             1h CNAME  hartleys.example
  orders           1h MX     10 inbound
  shop             1h CNAME  stores.tills.example
  support          1h CNAME  help
  WWW              1h CNAME  hartleys.example
  """
