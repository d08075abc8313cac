// Finding a car by its mark, in each search box.
import test_tabs { BrowserTab, css }
import server/scenarios
import ./account { signed_in }
import ./customers { add_firm }
import ./gate { bring_in }
import ./main { play }
import ./portal { column }
import ./requests { ask_for }
import ./tracks { add_track }
import ./work { carry_out }

// Returns the marks that the screen's search finds.
fn found(tab: BrowserTab, search: Str) -> List<Text> {
  tab.type(css("input[type=search]"), search)
  match tab.address().cut('?').0.cut_last('/').1 else "" {
    "yard" => tab.texts(css("[data-look=plain] .mark"))
    "charges" => column(tab, if tab.address() == "/charges" { 4 } else { 3 })
    else => column(tab, 1)
  }
}

const spellings: List<Text> = ["TILX 4021", "tilx4021", "TILX-004021", "TILX 004021", "TILX-4021"]

test "each spelling of a mark finds its car, in the Yard, Cars, the logs and Charges"
    with scenarios, test_tabs {
  set_time_limit(2m)
  play(() => {
    boss = signed_in("admin")
    (grain, track_id) = (add_firm(boss, "Grain", "ann"), add_track(boss, "East", 8))
    bring_in(boss, track_id, grain.id, :boxcar, ["GR 1"])
    bring_in(boss, track_id, grain.id, :tank_car, ["TILX-004021"])
    tab = boss.open_tab("/")
    for address in ["/yard", "/customers/{grain.id}", "/log", "/customers/{grain.id}/log"] {
      tab.visit(address)
      for search in spellings + ["402", "tank"] { expect found(tab, search) == ["TILX 4021"] }
    }

    for mark in ["TILX 4021", "GR 1"] { carry_out(boss, grain, ask_for(grain, ["{mark}"])) }
    for address in ["/charges", "/customers/{grain.id}/charges"] {
      tab.visit(address)
      for search in spellings { expect found(tab, search) == ["TILX 4021"] }
    }
  })
}
