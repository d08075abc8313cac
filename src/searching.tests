// Finding a car by its mark, in each search box.
import test_tabs { BrowserTab, css }
import server/scenarios { wait }
import /share/cars { parse_mark }
import ./account { signed_in }
import ./customers { add_firm }
import ./gate { bring_in }
import ./main { play }
import ./pull_yard { pull_yard, the_four }
import ./pulls { work_together }
import ./requests { ask_for }
import ./screens { column }
import ./tracks { add_track }
import ./work { carry_out }

// Returns the marks that the screen's search finds.
fn found(tab: BrowserTab, search: Str) -> List<Text> {
  tab.type(css("input[type=search]"), search)
  match tab.address().cut('?').0.cut_last('/').1 else "" {
    "yard" => tab.texts(css("[data-look=plain] .mark"))
    "charges" => column(tab, if tab.address() == "/charges" { 4 } else { 3 })
    else => column(tab, 1)
  }
}

const spellings: List<Text> = ["TILX 4021", "tilx4021", "TILX-004021", "TILX 004021", "TILX-4021"]

test "each spelling of a mark finds its car, in the Yard, Cars, the logs and Charges"
    with scenarios, test_tabs {
  set_time_limit(2m)
  play(() => {
    boss = signed_in("admin")
    (grain, track_id) = (add_firm(boss, "Grain", "ann"), add_track(boss, "East", 8))
    bring_in(boss, track_id, grain.id, :boxcar, ["GR 1"])
    bring_in(boss, track_id, grain.id, :tank_car, ["TILX-004021"])
    tab = boss.open_tab("/")
    for address in ["/yard", "/customers/{grain.id}", "/log", "/customers/{grain.id}/log"] {
      tab.visit(address)
      for search in spellings + ["402", "tank"] { expect found(tab, search) == ["TILX 4021"] }
    }

    for mark in ["TILX 4021", "GR 1"] { carry_out(boss, grain, ask_for(grain, ["{mark}"])) }
    for address in ["/charges", "/customers/{grain.id}/charges"] {
      tab.visit(address)
      for search in spellings { expect found(tab, search) == ["TILX 4021"] }
    }
  })
}

type Screen = yard | cars | yard_log | own_log | yard_charges | own_charges

// Opens a screen that lists these boxcars, each once.
fn listing(screen: Screen, marks: List<Text>) -> BrowserTab {
  boss = signed_in("admin")
  grain = add_firm(boss, "Grain", "ann")
  bring_in(boss, add_track(boss, "East", 8), grain.id, :boxcar, marks)
  if screen is :yard_charges | :own_charges {
    for mark in marks.reversed() { carry_out(boss, grain, ask_for(grain, [copy mark])) }
  }

  boss.open_tab(match screen {
    :yard => "/yard"
    :cars => "/customers/{grain.id}"
    :yard_log => "/log"
    :own_log => "/customers/{grain.id}/log"
    :yard_charges => "/charges"
    :own_charges => "/customers/{grain.id}/charges"
  })
}

table Gap          | text: Str {
  nothing          | ""
  space            | " "
  hyphen           | "-"
  no_break_space   | "\u{a0}"
  zero_width_space | "\u{200b}"
  no_break_hyphen  | "\u{2011}"
}

data Stroke { gap: Gap, is_lower: Bool }

type Zeros = Int where 0 <= it <= 2

test "any spelling that an arrival accepts finds all that the usual one does" (
  screen: Screen,
  zeros: Zeros,
  strokes: [Stroke; 10],
) with scenarios, test_tabs {
  set_time_limit(2m)
  var spelling = ""
  for at, c in "TILX{"0".repeat(zeros)}4021".bytes {
    letter = "{Char(c)}"
    spelling += "{strokes[at].gap.text}{if strokes[at].is_lower { letter.lower_ascii() } else { letter }}"
  }

  expect parse_mark(spelling) == "TILX 4021"
  play(() => {
    tab = listing(screen, ["TILX 4021", "TILX 40210", "TILX 14021", "GR 1"])
    expect found(tab, spelling).sorted() == ["TILX 14021", "TILX 4021", "TILX 40210"]
  })
}

test "a search that reads as a mark still finds what has it as it was typed"
    with scenarios, test_tabs {
  screen = each(Screen.all)
  play(() => {
    tab = listing(screen, ["UP 77", "UP 10077", "UP 3", "PG 77"])
    expect found(tab, "0077") == ["UP 10077"]
    expect found(tab, "UP 0077").sorted() == ["UP 10077", "UP 77"]
    expect found(tab, "PG-77") == ["PG 77"]
  })
}

test "a column that's hidden is searched the same way for each spelling" with scenarios, test_tabs {
  play(() => {
    tab = listing(:yard_charges, ["TILX 4021", "UP 1"])
    tab.click("Columns")
    tab.click(css("label", text: each("Customer", "Cars fetched")))
    tab.press("escape")
    tab.type(css("input[type=search]"), "TILX 4021")
    usual = tab.texts(css("tbody td"))
    expect usual.has("Mar 1, 2027")
    tab.type(css("input[type=search]"), "TILX-004021")
    expect tab.texts(css("tbody td")) == usual
  })
}

// This is in April, since a search for GR 3 also finds GR 1 on a date that has a 3 in it.
test "a search for a mark keeps the order that was chosen" with scenarios, test_tabs {
  play(() => {
    wait(24h * 31)
    yard = pull_yard()
    work_together(yard, the_four)
    tab = yard.boss.open_tab("/charges")
    tab.click("Charged")
    sorted: List<Text> = ["$75.00", "$75.00", "$150.00", "$300.00"]
    expect column(tab, 7) == sorted
    expect found(tab, "gr-0003") == ["GR 2, GR 3"]
    expect column(tab, 2) == ["Grain"] and column(tab, 3) == ["2"]
    expect found(tab, "").size == 4 and column(tab, 7) == sorted
  })
}

test "a search for a mark works beside a filter" with scenarios, test_tabs {
  play(() => {
    yard = pull_yard()
    work_together(yard, the_four)
    tab = yard.boss.open_tab("/log")
    expect found(tab, "oil-003") == ["OIL 3", "OIL 3"] and column(tab, 2) == ["Fetched", "Arrived"]
    tab.click(css("main button:not(table *)", text: "What happened"))
    tab.click(css("label", showing: "Fetched"))
    tab.press("escape")
    expect column(tab, 1) == ["OIL 3"] and column(tab, 2) == ["Fetched"]
    expect found(tab, "") == ["GR 3", "OIL 3", "OIL 2", "GR 2", "GR 1"]
    expect column(tab, 2).all(event => event == "Fetched")
  })
}
