import test_tabs { css }
import ./driver { open_example, open_move, open_step }

with test_tabs

test "every answer is listed with its verdict" {
  tab = open_move(
    "@ A 192.0.2.1 | @ TXT one | www CNAME @ | shop CNAME a.example",
    "@ A 192.0.2.2 | @ TXT two | www CNAME @ | shop CNAME A.example.",
  )
  tab.click("This is intended: x.example Address")
  open_step(tab, "All answers")
  expect tab.texts(css("tbody td")) == [
    "@", "Address", "192.0.2.1", "192.0.2.2", "Intended",
    "@", "TXT", "one", "two", "To decide",
    "shop", "Address", "alias of a.example", "alias of a.example", "Same",
    "www", "Address", "192.0.2.1", "192.0.2.2", "To decide",
    "www", "TXT", "one", "two", "Follows its alias",
  ]

  tab.click("shop")
  expect tab.texts(css(".lookup > p")) == ["shop.x.example Address: the same"]
}

test "a name that neither list has can be looked up" {
  tab = open_example()
  open_step(tab, "All answers")
  field = css("#lookup")
  tab.type(field, "Draft.Preview.hartleys.example")
  expect tab.texts(css(".side-arriving li"))
    == ["by wildcard *.preview.hartleys.example", "A 198.51.100.40"]
  tab.type(field, "nobody")
  expect tab.is_visible("Neither host has any answer for nobody.hartleys.example.")
  tab.type(field, each("a b", "other.example."))
  expect tab.is_visible("That isn't a name in hartleys.example.")
}

test "a name that keeps its addresses but loses its other answers isn't called the same" {
  tab = open_move("www CNAME a.example", "www ALIAS a.example")
  open_step(tab, "All answers")
  tab.type("Look up any name, even one that neither list has", "www")
  expect tab.texts(css(".lookup > p"))
    == ["Address: the same", "MX: differs", "SPF: differs", "TXT: differs"].map(
      it => "www.x.example {it}"
    )
}
