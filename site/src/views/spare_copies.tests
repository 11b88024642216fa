// A piece that has a spare copy of a symbol, such as a weak default handler, doesn't pull in
// another's. The copy comes back if that one goes.
import test_tabs { css }
import ../helpers { click_piece, open_map, proviso, ranked_figures, ranking }
import ../test_maps { five_handlers, handlers_whole, inline, weak_handler, weak_late, weak_whole }

with test_tabs

fn copy_warning(copies: Str) -> Text {
  "The linker would bring back {copies}, which it now discards, so less may be freed."
}

test "a default handler isn't blamed for a piece, and the call that pulled it in is" {
  tab = open_map(weak_handler)
  expect ranking(tab) == ["log_init | at most 2,050 bytes | From main.o · 2 pieces"]
  freed = "2 pieces would go, and free at most 2,050 bytes of flash and 4 bytes of working memory."
  rest: List<Text> = [
    "That may cover FLASH's overflow of 1,104 bytes.",
    copy_warning("startup.o's uart_irq"),
  ]

  tab.click("Add log_init to the total")
  expect tab.texts(css(".ranking p")) == ["Without this call, {freed}"] + rest
  click_piece(tab, "uart.o")
  expect tab.texts(css(".chain .piece-link")) == ["main.o", "log.o", "uart.o"]
  expect tab.texts(css(".chain .need")) == ["needs log_init", "needs uart_init"]
  expect tab.texts(css(".without p")) == ["If main.o stopped using log_init, {freed}"] + rest
}

test "a default handler still counts if no other chain reaches its piece" {
  tab = open_map(weak_whole)
  expect ranking(tab) == ["uart_irq | at most 2,024 bytes | From startup.o · 1 piece"]
  tab.click(css(".call"))
  expect tab.texts(css(".without p"))[1..] == [
    "That may cover FLASH's overflow of 1,040 bytes.",
    "Since --whole-archive included it, the linker would still read uart.o, {proviso}",
  ]
}

test "a default handler counts as a call if the map shows no copy of it" {
  expect ranking(
    open_map(
      weak_handler.replace(" .text.uart_irq\n                0x0000000000000000 ", " .text 0x0 ")
    )
  )
    == [
      "log_init | 5 bytes | From main.o · 1 piece",
      "uart_irq | 0 bytes | From startup.o · a library needs it too",
    ]
}

test "a library's spare copy holds back no saving, and is named even if no reference shows it" {
  (text, call, copy_name) = each(
    (inline, "can(int) | at most 2,025 bytes | From main.o · 1 piece", "lin.o's clamp(int)"),
    (weak_late, "a | at most 2,036 bytes | From main.o · 1 piece", "b.o's hook"),
  )

  tab = open_map(text)
  expect ranking(tab)[0] == call and not ranking(tab)[1].contains("at most")
  tab.click(css(".ranked:first-child .call"))
  expect tab.texts(css(".without p"))[1..]
    == ["That may cover FLASH's overflow of 1,072 bytes.", copy_warning(copy_name)]
}

test "a copy doesn't come back if its own piece goes too" {
  tab = open_map(inline)
  tab.click("Add can(int) to the total")
  tab.click("Add lin(int) to the total")
  expect tab.texts(css(".ranking p"))[1..] == ["That covers FLASH's overflow of 1,072 bytes."]
}

test "a discarded function that only shares a symbol's name isn't a copy, if the table shows that" {
  is_listed = "\n                                                  startup.o\nv "
  expect ranking(open_map(weak_handler.replace(is_listed, "\nv ")))
    == ["log_init | 2,050 bytes | From main.o · 2 pieces"]
  expect ranking(open_map(weak_handler.cut_text("Cross Reference").0))
    == ["log_init | at most 2,050 bytes | From main.o · 2 pieces"]
}

test "a map whose only library calls are default handlers' says so" {
  tab = open_map(weak_whole.replace("(--whole-archive)", "(uart_irq)"))
  expect tab.is_visible(
    "The application has its own copy of each library symbol that it refers to."
  )
}

test "a copy that no reference records isn't said to come back in a firmware that fits" {
  (text, call) = each((weak_late, "a | 2,036 bytes"), (inline, "can(int) | at most 2,025 bytes"))
  tab = open_map(text.replace("0x0000000000000400 xr", "0x0000000000001000 xr"))
  expect ranking(tab)[0] == "{call} | From main.o · 1 piece"
}

test "just the first two of many copies that would come back are named" {
  tab = open_map(five_handlers)
  expect ranked_figures(tab) == ["drv | at most 2,137 bytes"]
  tab.click(css(".call"))
  expect tab.texts(css(".without p"))[1..] == [
    "That may cover FLASH's overflow of 1,200 bytes.",
    copy_warning("startup.o's a_irq, startup.o's b_irq and 3 more"),
  ]
}

test "a total warns of a piece that's still read, and then of the copies that would come back" {
  tab = open_map(handlers_whole)
  expect ranked_figures(tab) == ["drv | at most 2,062 bytes"]
  tab.click("Add drv to the total")
  expect tab.texts(css(".ranking > .warning")) == [
    "Since --whole-archive included it, the linker would still read drv.o, {proviso}",
    copy_warning("startup.o's a_irq and startup.o's b_irq"),
  ]
}
