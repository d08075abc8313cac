// Long notes, reasons and names, on screen and on paper.
import test_tabs { BrowserTab, css }
import server/scenarios { TestClient, anonymous, checkpoint }
import ./account { mailed_code, signed_in }
import ./customers { Firm }
import ./gate { bring_in }
import ./main { play }
import ./people { id_of }
import ./pulls
import ./reset
import ./roles { Role }
import ./requests { ask_for }
import ./tracks { add_track }
import ./work { carry_out }
import ./yards { Sample, yard_with }

// Letter paper, inside half-inch margins.
const paper_width = 720

// Whether each match has room for what's in it, and is inside a window of this width.
fn fits(tab: BrowserTab, selector: Str, width: Int) -> Bool {
  not tab.overflows_horizontally(css(selector))
    and tab.bounding_boxes(css(selector))
      .all(box => box.x >= 0.0 and box.x + box.width <= F64(width))
}

const link =
  "Waybill: https://portal.example.com/waybills/view?token=" + "7f3c9a1e5b2d4c6f".repeat(12)

const warning = "Please have this car on the interchange track by 6 am on Tuesday, and call dispatch before the crew goes out. It is loaded and its top valve is leaking, so do not couple it at speed."

test "a long link stays in its card, and cuts nothing off a pull's sheet"
    with scenarios, test_tabs {
  play(() => {
    Sample { boss, grain, oil, .. } = yard_with(["GR 2, GR 1, OIL 1"])
    chosen = [
      (copy grain.id, ask_for(grain, ["GR 1"], note: link)),
      (copy oil.id, ask_for(oil, ["OIL 1"], note: warning)),
    ]

    tab = boss.open_tab("/work")
    for width in [1280, 390] {
      tab.resize(width, 800)
      expect fits(tab, ".request, .request p", width)
      note = tab.bounding_box(css(".request p", text: "“{link}”"))
      expect not note.overlaps(tab.bounding_box("Open Grain, request 1"))
    }

    tab.visit("/pulls/{boss.send(Server.pulls.start(chosen))}")
    for (width, is_printing) in [(1280, false), (paper_width, true)] {
      tab.resize(width, 800)
      tab.set_printing(is_printing)
      expect tab.texts(css("tbody td")) == [
        "Grain, request 1", link, "1", "1", "$75.00", "$75.00",
        "Oil, request 1", warning, "1", "1", "$150.00", "$75.00",
      ]

      expect fits(tab, "tbody td", width)
    }
  })
}

// A text of this size, which ends in `last` so that it differs from the others.
fn longest(pattern: Str, size: Int, last: Str) -> Text {
  "{pattern.repeat(size).first_bytes(size - 1)}{last}"
}

// Someone whose name is as long as can be.
fn invite_longest(pattern: Str, login: Str, role: Role, customer_id: Text? = none) -> TestClient {
  since = checkpoint()
  name = longest(pattern, 100, login.first_bytes(1))
  signed_in("admin").send(Server.people.invite(name, "{login}@example.com", role, customer_id))
  anonymous().send(Server.reset.set_password(mailed_code(login, since), "a-password"))
  signed_in(login)
}

fn add_longest_firm(boss: TestClient, pattern: Str, login: Str) -> Firm {
  id = boss.send(Server.customers.add(longest(pattern, 60, login.first_bytes(1))))
  clerk = invite_longest(pattern, login, :customer, customer_id: id)
  Firm { id, clerk, clerk_id: id_of(boss, login) }
}

// Whatever holds text, outside the drawing of the tracks, which is meant to scroll.
const parts = ":is(main, dialog, .shell > header, h1, h2, h3, p, li, td, label, select, .card, .track-name):not(.map *:not(.track-name), .sr-only, .sr-only *)"

test "the longest notes, reasons and names fit every screen, on a phone and on paper"
    with scenarios, test_tabs {
  set_time_limit(3m)
  pattern = each("W", "Wide words ")
  (width, is_printing) = each((1280, false), (800, false), (390, false), (paper_width, true))
  play(() => {
    boss = invite_longest(pattern, "cy", :yardmaster)
    (grain, oil) = (add_longest_firm(boss, pattern, "ann"), add_longest_firm(boss, pattern, "bo"))
    tracks = ["1", "2", "3"].map(last => add_track(boss, longest(pattern, 24, last), 8))
    note = longest(pattern, 300, ".")
    for i, track_id in tracks {
      bring_in(boss, track_id, grain.id, :boxcar, ["GR {i}1", "GR {i}2"])
      bring_in(boss, track_id, oil.id, :boxcar, ["OIL {i}"])
    }

    // Grain's first request is done, and its second canceled. Its third is in a pull, and its
    // fourth and fifth are waiting.
    carry_out(boss, grain, ask_for(grain, ["GR 1"], note: note))
    grain.clerk.send(Server.requests.cancel(grain.id, ask_for(grain, ["GR 2"], note: note), note))
    pull_id = boss.send(Server.pulls.start([
      (copy grain.id, ask_for(grain, ["GR 11"], note: note)),
      (copy oil.id, ask_for(oil, ["OIL 1"], note: note)),
    ]))

    _ = ask_for(grain, ["GR 21"], note: note)
    _ = ask_for(grain, ["GR 22"], note: note)

    // Each is an address, and what to click there.
    screens: List<(Text, List<Text>)> = [
      ("/yard", []),
      ("/tracks/{tracks[0]}", []),
      ("/tracks/{tracks[0]}", ["Correct GR 2"]),
      ("/work", []),
      ("/work/{grain.id}/1", ["Show cars moved for request 1"]),
      ("/work/{grain.id}/2", []),
      ("/work/{grain.id}/4", []),
      ("/pulls/{pull_id}", []),
      ("/customers", []),
      ("/customers/{grain.id}", ["Pick GR 2"]),
      ("/customers/{grain.id}/requests", []),
      ("/customers/{grain.id}/log", []),
      ("/charges", []),
      ("/charges", [css("button.moved")]),
      ("/log", []),
      ("/people", []),
      ("/people", ["Manage ann@example.com"]),
      (
        "/log",
        [
          css("main button:not(table *)", text: "Customer"),
          css("label", showing: longest(pattern, 60, "a")),
        ],
      ),
      ("/work/{grain.id}/5", ["Start work", "Finish request"]),
    ]

    tab = boss.open_tab("/")
    tab.resize(width, 800)
    var too_wide = List<Text>()
    for (address, targets) in screens {
      tab.visit(address)
      for target in targets { tab.click(target) }
      tab.set_printing(is_printing)
      if tab.overflows_horizontally(css("html")) or not fits(tab, parts, width) {
        too_wide.push("{address} {targets.join(", ")}")
      }

      tab.set_printing(false)
    }

    expect too_wide == []
  })
}
