// The screens that open a request's list of moved cars.
import calls { Seen }
import test_tabs { BrowserTab, css }
import server/scenarios
import ./corrections
import ./gate { bring_in }
import ./main { play }
import ./requests { ask_for }
import ./tracks { add_track }
import ./work { begin, carry_out }
import ./yards { grain_yard }

// Opens a request's list, reads it and closes it.
pub fn read_list(tab: BrowserTab, request: Str) -> List<Text> {
  expect tab.count(css("dialog")) == 0
  tab.click(css("button[aria-label^=Show][aria-label$=' moved for {request}']"))
  expect tab.texts(css("dialog h2")) == ["Cars moved for {request}"]
  lines = tab.texts(css("dialog h3, dialog li, dialog p"))
  if tab.count(css("dialog li")) > 0 {
    expect tab.texts(css("dialog .total"))
      == ["{tab.count(css("dialog li")).with_noun("car", "cars")} in all"]
  }

  tab.click("Close")
  lines
}

test "a list opens from the request and from Charges, for a customer and for a yardmaster"
    with scenarios, test_tabs {
  play(() => {
    sample = grain_yard()
    grain = sample.grain
    carry_out(sample.boss, grain, ask_for(grain, ["GR 3", "GR 5", "GR 7"]))
    lines: List<Text> = [
      "Track 1", "GR 1, Boxcar", "GR 2, Tank car", "GR 4, Boxcar", "Track 2", "GR 6, Boxcar",
    ]

    own = grain.clerk.open_tab("/", browser: "office")
    for screen in ["Requests", "Charges"] {
      own.click(screen)
      expect not own.screen().contains("GR 1") and read_list(own, "request 1") == lines
    }

    tab = sample.boss.open_tab("/charges")
    expect read_list(tab, "Grain, request 1") == lines
    tab.visit("/work/{grain.id}/1")
    expect read_list(tab, "request 1") == lines
  })
}

test "only the yard's own screens name someone else's car, or one that was struck out"
    with scenarios, test_tabs {
  play(() => {
    sample = grain_yard()
    (boss, grain, track_id) = (sample.boss, sample.grain, sample.tracks[1])
    bring_in(boss, track_id, sample.oil.id, :gondola, ["OIL 2"])
    bring_in(boss, track_id, grain.id, :reefer, ["GR 8"])
    carry_out(boss, grain, ask_for(grain, ["GR 7"]))
    boss.send(Server.corrections.strike_out(track_id, Seen.of("GR 8")))

    (own, tab) = (grain.clerk.open_tab("/", browser: "office"), boss.open_tab("/charges"))
    named: List<Text> = ["Track 2", "GR 8, Reefer", "OIL 2, Gondola", "GR 6, Boxcar"]
    expect read_list(tab, "Grain, request 1") == named
    tab.visit("/work/{grain.id}/1")
    expect read_list(tab, "request 1") == named
    for reader in [own, tab] {
      for screen in ["requests", "charges"] {
        reader.visit("/customers/{grain.id}/{screen}")
        expect read_list(reader, "request 1")
          == ["Track 2", "Recorded by mistake", "Someone else's car", "GR 6, Boxcar"]
      }
    }

    expect not own.received_text().contains("OIL 2") and not own.received_text().contains("GR 8")
  })
}

test "a request says if no car was moved, and has no list unless it's done"
    with scenarios, test_tabs {
  play(() => {
    sample = grain_yard()
    (boss, grain, oil) = (sample.boss, sample.grain, sample.oil)
    carry_out(boss, oil, ask_for(oil, ["OIL 1"]))
    oils = oil.clerk.open_tab("/customers/{oil.id}/requests", browser: "refinery")
    expect oils.is_visible("$0.00") and read_list(oils, "request 1") == ["No cars were moved."]

    grain.clerk.send(Server.requests.cancel(grain.id, ask_for(grain, ["GR 7"]), ""))
    _ = begin(boss, grain, ask_for(grain, ["GR 3"]))
    _ = ask_for(grain, ["GR 7"])
    own = grain.clerk.open_tab("/customers/{grain.id}/requests", browser: "office")
    expect own.count(css(".request")) == 3 and not own.screen().contains("Show cars moved")
    tab = boss.open_tab("/work/{grain.id}/{each(1..=3)}")
    expect not tab.screen().contains("Show cars moved")
  })
}

test "a list of 199 cars takes no room until it's opened" with scenarios, test_tabs {
  set_time_limit(2m)
  play(() => {
    sample = grain_yard()
    (boss, grain) = (sample.boss, sample.grain)
    marks = List.filled_by(200, depth => "GR {100 + depth}")
    bring_in(boss, add_track(boss, "Track 4", 200), grain.id, :boxcar, marks.reversed())
    for mark in ["GR 299", "GR 7"] { carry_out(boss, grain, ask_for(grain, ["{mark}"])) }

    tab = grain.clerk.open_tab("/customers/{grain.id}/requests")
    tab.resize(1280, 800)
    for (screen, row) in [("Requests", ".request"), ("Charges", "tbody tr")] {
      tab.click(screen)
      heights = tab.bounding_boxes(css(row)).map(box => box.height)
      expect tab.is_visible("$14,925.00") and heights.size == 2 and heights[0] == heights[1]
      expect read_list(tab, "request 1") == ["Track 4"] + marks[..199].map(mark => "{mark}, Boxcar")
    }
  })
}
