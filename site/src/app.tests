// The page as a whole, with the real speaker.
import test_tabs { css, open_tab, wait }
import ./tests/helpers/fixtures { open_family }
import ./tests/helpers/keeper { branch, branch_button, name_on_card, on_shelf, raise, release }

with test_tabs

// Each new school has luck of its own.
test "the example in README.md works as shown, whatever the luck" {
  set_time_limit(120s)
  tab = open_tab("/")
  for _ in 0..4 {
    tab.press_in("Teach it to Old Bramble", "enter")
    expect tab.texts(css(".pupil b")) == ["Pip", "Hazel", "Moss", "Tansy"]
    expect tab.texts(css(".hears"))[0] == "Hears Old Bramble 29%"
    raise(tab, 1)
    expect name_on_card(tab) == "Pip"
    slot = tab.texts(css(".song .tile")).find_where(it => it.ends_with("from Old Bramble"))
      else panic("Pip borrows something")
    tab.press_in(css(".song .tile:nth-child({slot + 1})"), "enter")
    expect tab.texts(css(".relay b")) == ["Pip", "Old Bramble"]
    expect tab.has_text(css(".trail"), "You invented it as")
    expect tab.has_text(css(".trail"), "1 bird later, it has drifted")
    release(tab)
  }
}

test "each screen fits a phone" {
  set_time_limit(120s)
  tab = open_tab("/")
  tab.resize(360, 740)
  expect not tab.overflows_horizontally(css("html"))
  tab.click("Teach it to Old Bramble")
  tab.click("Raise the brood")
  expect not tab.overflows_horizontally(css("html"))
  tab.click("Skip")
  tab.click("Show Fig")
  tab.click("Trace syllable 1 of Pip")
  expect not tab.overflows_horizontally(css("html"))
    and tab.bounding_box(css(".trail")).width <= 360.0
}

test "the shelf and a comparison fit a phone, with six schools and the widest names" {
  set_time_limit(120s)
  tab = open_family()
  tab.resize(390, 800)
  for _ in 0..5 { branch(tab, 2) }
  tab.click(css("#shelf"))
  for number in [5, 6] {
    tab.click("Rename School {number}")
    tab.type("New name for School {number}", "{"W".repeat(29)}{number}")
    expect not tab.overflows_horizontally(css(".shelf"))
    tab.click("Save")
  }

  expect not tab.overflows_horizontally(css(".shelf"))
  expect tab.bounding_box(css(".shelf")).width <= 390.0
  tab.click("Compare with {"W".repeat(29)}5")
  expect not tab.overflows_horizontally(css("html, .comparison, .side"))
  (own, other) = (tab.bounding_box(css(".own .figures")), tab.bounding_box(css(".other .figures")))
  expect own.y == other.y and own.x + own.width <= other.x
  tab.click("Start over")
  expect not tab.overflows_horizontally(css("dialog"))
}

test "Tab reaches a branch, the shelf and a comparison" {
  set_time_limit(120s)
  tab = open_family()
  for target in [branch_button(1), css("#shelf"), "Compare with School 1", "Hear both"] {
    for _ in 0..60 {
      if not tab.is_focused(target) {
        tab.press(if target == css("#shelf") { "shift+tab" } else { "tab" })
      }
    }

    expect tab.is_focused(target)
    tab.press("space")
  }

  expect tab.texts(css(".comparison .playing")) == ["Pip"]
}

test "a button has words unless it's a plus, a minus or a cross" {
  tab = open_family()
  tab.click(each("Trace syllable 1 of Pip", "Raise the brood", "Hurry through 10 generations"))
  signs = `[aria-label^="One chick"], [aria-label="Close"]`
  expect not tab.texts(css("button:not({signs})")).has("")
}

test "random use never breaks the page" {
  set_time_limit(180s)
  start = each(0..3)
  tab = if start == 0 { open_tab("/") } else { open_family() }
  if start == 2 {
    branch(tab, 1)
    on_shelf(tab, "Compare with School 1")
  }

  tab.run_random_steps(60)
}

test "a double click that opens the school doesn't also raise a brood" {
  tab = open_tab("/")
  tab.double_click("Teach it to Old Bramble")
  wait(30s)
  expect tab.is_visible("Generation 1")
}
