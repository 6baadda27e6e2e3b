import test_tabs { css, open_tab }
import ./driver { open_example, open_move, settle_example }

with test_tabs

test "the first screen says what would happen, and leads on to the differences" {
  tab = open_tab("/")
  expect tab.texts(css(".journey b"))
    == ["hartleys.example", "www.hartleys.example", "@hartleys.example", "@orders.hartleys.example"]
  expect tab.texts(css(".fate")) == ["Moves", "Moves", "Moves", "Breaks"]
  expect tab.texts(css(".mail .from")) == ["203.0.113.10", "203.0.113.77"]
  expect tab.texts(css(".mail .to")) == ["198.51.100.24", "nowhere"]
  tab.click("Decide 10 differences")
  expect tab.is_visible("0 of 10 settled")
}

test "the forecast follows the decisions" {
  tab = open_example()
  settle_example(tab)
  expect tab.texts(css(".fate")) == ["Moves", "Moves", "Stays", "Stays"]
}

test "mail that breaks isn't crowded out by mail that stays" {
  staying = ["a", "b", "c", "d", "e", "f"].map(name => "{name} MX 1 in.example").join(" | ")
  tab = open_move("{staying} | z MX 1 in.example", staying)
  expect tab.texts(css(".fate"))[0] == "Breaks"
  expect tab.is_visible("And 1 more.")
}
