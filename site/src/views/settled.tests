import test_tabs { css }
import ../lists { old_site }
import ./driver { downloaded_zone_file, open_example, open_move, open_step, settle_example }

with test_tabs

test "the example's settled list has the new sites and the old mail" {
  tab = open_example()
  settle_example(tab)
  file = downloaded_zone_file(tab)
  expect tab.downloads().map(it => it.name) == ["hartleys.example.zone"]
  expect file == """
    $ORIGIN hartleys.example.
    @             86400 IN NS    a.newhost.example.
    @             86400 IN NS    b.newhost.example.
    @              3600 IN A     198.51.100.24
    @              3600 IN MX    10 mail.hartleys.example.
    @             14400 IN TXT   "newhost-site=4471"
    @             14400 IN TXT   "search-verification=9fK2x"
    @             14400 IN TXT   "v=spf1 ip4:203.0.113.10 -all"
    _dmarc         3600 IN TXT   "v=DMARC1; p=quarantine"
    s1._domainkey 14400 IN TXT   "v=DKIM1; k=rsa; p=MIGfMA0GCSq"
    help           3600 IN CNAME support.hartleys.example.
    inbound       14400 IN A     203.0.113.77
    mail          14400 IN A     203.0.113.10
    mail          14400 IN MX    10 mail.hartleys.example.
    mail          14400 IN TXT   "search-verification=9fK2x"
    mail          14400 IN TXT   "v=spf1 ip4:203.0.113.10 -all"
    orders         3600 IN MX    10 inbound.hartleys.example.
    *.preview      3600 IN A     198.51.100.40
    shop           3600 IN CNAME stores.tills.example.
    support       14400 IN CNAME hartleys.desk.example.
    www            3600 IN CNAME hartleys.example.

    """
}

test "the table says where each record came from" {
  tab = open_move(
    "@ 60 A 192.0.2.1 | @ 60 MX 5 in.example | www 60 TXT old",
    "@ 90 A 192.0.2.2 | @ 90 MX 5 in.example | * 90 A 192.0.2.3",
  )
  tab.click("Copy the old record: www.x.example TXT")
  open_step(tab, "Settled list")
  expect tab.texts(css("tbody td")) == [
    "@", "A", "192.0.2.2", "90", "From the new list",
    "@", "MX", "5 in.example.", "90", "In both lists",
    "*", "A", "192.0.2.3", "90", "From the new list",
    "www", "A", "192.0.2.3", "90", "From the new wildcard",
    "www", "TXT", `"old"`, "60", "Copied from the old",
  ]
}

test "a list that isn't settled is called a draft, and its file carries its flags" {
  tab = open_move("a 60 A 192.0.2.1", "a 60 CNAME a")
  open_step(tab, "Settled list")
  expect tab.has_text(css(".alert"), "This is a draft, with 1 difference still to decide.")
  expect tab.count(css(".flags li")) == 1
  tab.click("Zone file")
  expect tab.has_text(css("main"), "; DRAFT: 1 difference still to decide.")
  expect tab.has_text(css("main"), "; Alias loop: a → a never reaches an answer.")
}

const printer = `p._ipp._tcp 3600 TXT "txtvers=1" "path=/"`

test "a DNS-SD record keeps its strings in the settled list" {
  tab = open_move("{old_site} | {printer}", "{old_site} | {printer}", domain: "acme.example")
  expect tab.is_visible("Both hosts give the same answers")
  open_step(tab, "Settled list")
  expect tab.texts(css("tbody td")).has(`"txtvers=1" "path=/"`)
  expect downloaded_zone_file(tab).contains(`IN TXT   "txtvers=1" "path=/"` + "\n")
}

test "joining them is a difference, which a copy mends" {
  tab = open_move(printer, `p._ipp._tcp 3600 TXT "txtvers=1path=/"`)
  expect tab.texts(css(".unmatched")) == [`TXT "txtvers=1" "path=/"`, "TXT txtvers=1path=/"]
  tab.click("Copy the old record: p._ipp._tcp.x.example TXT")
  expect tab.texts(css(".copied li")) == [`p._ipp._tcp TXT "txtvers=1" "path=/"`]
}

test "a DKIM key is the same however it's split" {
  tab = open_move(`k._domainkey 3600 TXT "p=AB" "CD"`, `k._domainkey 3600 TXT "p=ABCD"`)
  expect tab.is_visible("Both hosts give the same answers")
}
