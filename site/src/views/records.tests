import test_tabs { css, open_tab }

with test_tabs

test "a first visit shows the example, with what's wrong in its new list" {
  tab = open_tab("/")
  expect tab.texts(css(".count")) == ["17 records", "14 records"]
  expect tab.count(css(".side-leaving .flags")) == 0
  expect tab.texts(css(".side-arriving .flags li")) == [
    "Alias loop. help → support → help never reaches an answer.",
    "Mail leads nowhere. Mail for orders.hartleys.example is sent to inbound.hartleys.example, which has no address.",
    "Alias loop. support → help → support never reaches an answer.",
  ]
}

test "a line that can't be read is named, and what's typed outlasts a reload" {
  tab = open_tab("/")
  tab.type("New host's records", "@ 60 A 192.0.2.1\nwww 60 A 192.0.2")
  tab.reload()
  expect tab.texts(css(".count")) == ["17 records", "1 record"]
  expect tab.texts(css(".errors li"))
    == ["Line 2: The value of this A record should look like: 192.0.2.1"]
}

test "the format can be chosen when the guess is wrong" {
  tab = open_tab("/")
  tab.type("New host's records", "@ 60 MX 10 mail.eu")
  expect tab.count(css(".flags")) == 0
  tab.type("How to read the new list", "Zone file (a.b is in the domain)")
  expect tab.has_text(css(".flags"), "mail.eu.hartleys.example, which has no address")
}

test "an MX record that names an address is flagged" {
  tab = open_tab("/")
  tab.type("New host's records", "@ 60 MX 10 192.0.2.1")
  expect tab.texts(css(".flags b")) == ["Mail leads nowhere."]
}

test "starting over asks first if there's work to lose" {
  tab = open_tab("/")
  tab.click("New move")
  expect tab.value("Old host's records") == "" and tab.value("Domain") == ""
  tab.type("Old host's records", "mine")
  tab.click("Example")
  tab.click("Cancel")
  expect tab.value("Old host's records") == "mine"
  tab.click("Example")
  tab.click("Start over")
  expect tab.value("Domain") == "hartleys.example"
}

test "a dropped zone file is read, and names its own domain" {
  tab = open_tab("/")
  tab.click("New move")
  tab.add_file("zone.txt", "text/plain", "$ORIGIN shop.example.\nwww 60 A 192.0.2.1".bytes)
  tab.drop_files(css(".side-leaving .drop-zone"), ["zone.txt"])
  expect tab.texts(css(".count")) == ["1 record", "0 records"]
  expect tab.attribute("Domain", "placeholder") == "shop.example"

  tab.add_file("photo.png", "image/png", [0xff, 0xfe, 0x80])
  tab.drop_files(css(".side-leaving .drop-zone"), ["photo.png"])
  expect tab.is_visible("That isn't a text file of 1 MB or less.")
}

test "a web address isn't taken for a domain" {
  tab = open_tab("/")
  tab.type("Domain", "https://hartleys.example/")
  expect tab.texts(css(".welcome h2")) == ["Enter just the domain, as in example.com"]
  expect tab.count(css(".errors")) == 0
}

test "two tabs show each other's edits" {
  (first, second) = (open_tab("/"), open_tab("/"))
  first.type("Old host's records", "a 60 A 192.0.2.1")
  second.type("New host's records", "b 60 A 192.0.2.2")
  expect second.value("Old host's records") == "a 60 A 192.0.2.1"
  expect first.value("New host's records") == "b 60 A 192.0.2.2"
}

test "a file doesn't replace a pasted list without asking" {
  tab = open_tab("/")
  tab.type("Old host's records", "mine")
  tab.add_file("zone.txt", "text/plain", "theirs".bytes)
  tab.drop_files(css(".side-leaving .drop-zone"), ["zone.txt"])
  expect tab.value("Old host's records") == "mine"
  tab.click("Replace")
  expect tab.value("Old host's records") == "theirs"
}

test "mail that's handed to a name server with no address is flagged" {
  tab = open_tab("/")
  tab.type("New host's records", "@ 60 MX 10 eu\neu 60 NS ns")
  expect tab.has_text(css(".flags"), "eu.hartleys.example, whose name servers have no address.")
}

test "a loop through an HTTPS alias is flagged, with the names that it goes round" {
  tab = open_tab("/")
  tab.type("New host's records", "@ 3600 A 203.0.113.10\nwww 3600 CNAME @\n@ 3600 HTTPS 0 www")
  expect tab.texts(css(".flags li")) == [
    "Alias loop. @ → www → @ never reaches an answer.",
    "Alias loop. www → @ → www never reaches an answer.",
  ]
}
