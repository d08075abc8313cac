// Long notes, reasons and names, on screen and on paper.
import calls { Seen }
import test_tabs { BrowserTab, css }
import server/scenarios
import /share/cars { Car }
import /share/quotes { Order, Quote }
import ./account { signed_in }
import ./customers { Firm, add_firm }
import ./gate { bring_in }
import ./main { play }
import ./pulls
import ./requests
import ./tracks { add_track }

// Letter paper, inside half-inch margins.
const paper_width = 720

// Asks for a boxcar that has this many cars in front of it.
fn ask_with_note(firm: Firm, mark: Text, moved: Size, note: Text) -> Int {
  quote = Quote { cars: [Car { mark, kind: :boxcar }], moved, rate: 75 }
  firm.clerk.send(Server.requests.place(firm.id, Order { picks: [mark] }, Seen.of(quote), note))
}

// Whether each match has room for what's in it, and is inside a window of this width.
fn fits(tab: BrowserTab, selector: Str, width: Int) -> Bool {
  not tab.overflows_horizontally(css(selector))
    and tab.bounding_boxes(css(selector))
      .all(box => box.x >= 0.0 and box.x + box.width <= F64(width))
}

const link =
  "Waybill: https://portal.example.com/waybills/view?token=" + "7f3c9a1e5b2d4c6f".repeat(12)

const warning = "Please have this car on the interchange track by 6 am on Tuesday, and call dispatch before the crew goes out. It is loaded and its top valve is leaking, so do not couple it at speed."

test "a long link stays in its card, and cuts nothing off a pull's sheet"
    with scenarios, test_tabs {
  play(() => {
    boss = signed_in("admin")
    (grain, oil) = (add_firm(boss, "Grain", "ann"), add_firm(boss, "Oil", "bo"))
    track_id = add_track(boss, "Track 1", 8)
    bring_in(boss, track_id, oil.id, :boxcar, ["OIL 1"])
    bring_in(boss, track_id, grain.id, :boxcar, ["GR 1", "GR 2"])
    chosen = [
      (copy grain.id, ask_with_note(grain, "GR 1", 1, link)),
      (copy oil.id, ask_with_note(oil, "OIL 1", 2, warning)),
    ]

    tab = boss.open_tab("/work")
    for width in [1280, 390] {
      tab.resize(width, 800)
      expect fits(tab, ".request, .request p", width)
      note = tab.bounding_box(css(".request p", text: "“{link}”"))
      expect not note.overlaps(tab.bounding_box("Open Grain, request 1"))
    }

    tab.visit("/pulls/{boss.send(Server.pulls.start(chosen))}")
    for (width, is_printing) in [(1280, false), (paper_width, true)] {
      tab.resize(width, 800)
      tab.set_printing(is_printing)
      expect tab.texts(css("tbody td")) == [
        "Grain, request 1", link, "1", "1", "$75.00", "$75.00",
        "Oil, request 1", warning, "1", "1", "$150.00", "$75.00",
      ]

      expect fits(tab, "tbody td", width)
    }
  })
}
