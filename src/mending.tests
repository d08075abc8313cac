// Mending an arrival's marks before they're recorded.
import test_tabs { BrowserTab, css }
import server/scenarios { TestClient }
import ./account { signed_in }
import ./customers
import ./gate { marks_on }
import ./main { play }
import ./tracks { add_track }

type Desk { boss: TestClient, track_id: Text, tab: BrowserTab }

const field = "Reporting marks"

// Opens an empty track, and chooses a customer.
fn open_desk() -> Desk {
  boss = signed_in("admin")
  _ = boss.send(Server.customers.add("Grain"))
  track_id = add_track(boss, "East", 200)
  tab = boss.open_tab("/tracks/{track_id}")
  tab.type("Whose cars", "Grain")
  Desk { boss, track_id, tab }
}

// Types where the caret is.
fn Desk.key_in(self, text: Str) {
  for c in text.chars {
    @tab.press(if c == ' ' { "space" } else { "{c}" })
  }
}

// Puts an entry back in the field.
fn Desk.pick_up(self, entry: Str) {
  shown = if entry.words().list().size == 2 { "{entry}" } else { "{entry} (not a mark)" }
  @tab.click(css(".marks-field *", text: shown))
}

// Types a comma in front of the last mark in the field.
fn Desk.put_in_comma(self, last: Str) {
  for _ in 0..=last.size { @tab.press("left") }
  @key_in(",")
}

// Returns the track's marks, from the open end.
fn Desk.record(self) -> List<Text> {
  @tab.click("Record arrival")
  marks_on(@boss, @track_id)
}

type Way = comma | retyped | pasted

test "the marks that replace a bad entry stand in its place" with scenarios, test_tabs {
  way = each(Way.all)
  play(() => {
    desk = open_desk()
    desk.tab.type(field, "EE 1, EE 2 EE 3, EE 4")
    expect desk.record().is_empty()
    desk.pick_up("EE 2 EE 3")
    match way {
      :comma => desk.put_in_comma("EE 3")
      :retyped => desk.tab.type(field, "EE 2, EE 3")
      :pasted => {
        desk.tab.press("ctrl+a")
        desk.tab.paste(field, "EE 2, EE 3")
      }
    }

    expect desk.record() == ["EE 4", "EE 3", "EE 2", "EE 1"]
  })
}

test "two missed commas can be put in, the later one first" with scenarios, test_tabs {
  play(() => {
    desk = open_desk()
    desk.tab.type(field, "EE 2 EE 3, EE 4, EE 5 EE 6")
    expect desk.record().is_empty()
    desk.pick_up("EE 5 EE 6")
    desk.put_in_comma("EE 6")
    desk.pick_up("EE 2 EE 3")
    desk.put_in_comma("EE 3")
    expect desk.record() == ["EE 6", "EE 5", "EE 4", "EE 3", "EE 2"]
  })
}
