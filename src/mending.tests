// Mending an arrival's marks before they're recorded.
import test_tabs { BrowserTab, css }
import server/scenarios { TestClient }
import ./account { signed_in }
import ./customers
import ./gate { marks_on }
import ./main { play }
import ./tracks { add_track }

type Desk { boss: TestClient, track_id: Text, tab: BrowserTab }

const field = "Reporting marks"

// Opens an empty track, and chooses a customer.
fn open_desk() -> Desk {
  boss = signed_in("admin")
  _ = boss.send(Server.customers.add("Grain"))
  track_id = add_track(boss, "East", 200)
  tab = boss.open_tab("/tracks/{track_id}")
  tab.type("Whose cars", "Grain")
  Desk { boss, track_id, tab }
}

// Types where the caret is.
fn Desk.key_in(self, text: Str) {
  for c in text.chars {
    @tab.press(if c == ' ' { "space" } else { "{c}" })
  }
}

// Puts an entry back in the field.
fn Desk.pick_up(self, entry: Str) {
  shown = if entry.words().list().size == 2 { "{entry}" } else { "{entry} (not a mark)" }
  @tab.click(css(".marks-field *", text: shown))
}

// Types a comma in front of the last mark in the field.
fn Desk.put_in_comma(self, last: Str) {
  for _ in 0..=last.size { @tab.press("left") }
  @key_in(",")
}

// Returns the track's marks, from the open end.
fn Desk.record(self) -> List<Text> {
  @tab.click("Record arrival")
  marks_on(@boss, @track_id)
}

type Way = comma | retyped | pasted

test "the marks that replace a bad entry stand in its place" with scenarios, test_tabs {
  way = each(Way.all)
  play(() => {
    desk = open_desk()
    desk.tab.type(field, "EE 1, EE 2 EE 3, EE 4")
    expect desk.record().is_empty()
    desk.pick_up("EE 2 EE 3")
    match way {
      :comma => desk.put_in_comma("EE 3")
      :retyped => desk.tab.type(field, "EE 2, EE 3")
      :pasted => {
        desk.tab.press("ctrl+a")
        desk.tab.paste(field, "EE 2, EE 3")
      }
    }

    expect desk.record() == ["EE 4", "EE 3", "EE 2", "EE 1"]
  })
}

test "two missed commas can be put in, the later one first" with scenarios, test_tabs {
  play(() => {
    desk = open_desk()
    desk.tab.type(field, "EE 2 EE 3, EE 4, EE 5 EE 6")
    expect desk.record().is_empty()
    desk.pick_up("EE 5 EE 6")
    desk.put_in_comma("EE 6")
    desk.pick_up("EE 2 EE 3")
    desk.put_in_comma("EE 3")
    expect desk.record() == ["EE 6", "EE 5", "EE 4", "EE 3", "EE 2"]
  })
}

test "a mend goes on after a comma, even across a look at another window, and says where"
    with scenarios, test_tabs {
  is_pasted = each(false, true)
  play(() => {
    desk = open_desk()
    desk.tab.paste(field, "EE 1, EE 2 EE 3, EE 4")
    desk.pick_up("EE 2 EE 3")
    desk.tab.press("ctrl+a")
    if is_pasted { desk.tab.paste(field, "EE 2,") } else { desk.key_in("EE 2,") }
    desk.tab.fire_event(field, "blur")
    expect desk.tab.attribute(field, "placeholder") == "Before EE 4"
    desk.key_in("EE 3")
    desk.tab.press("enter")
    desk.key_in("EE 5")
    expect desk.record() == ["EE 5", "EE 4", "EE 3", "EE 2", "EE 1"]
  })
}

test "typing a mark that's already there doesn't start a mend of it" with scenarios, test_tabs {
  play(() => {
    desk = open_desk()
    desk.tab.type(field, "EE 1, EE 2, EE 10, EE 1, EE 3")
    expect desk.record() == ["EE 3", "EE 10", "EE 2", "EE 1"]
  })
}

type Few = Int where 0 <= it <= 3

// Where a mended entry's own text goes among the new marks.
type Kept = nowhere | first | last
type Ending = enter | leave | comma_and_leave

// `count` is how many new marks are written.
data Writing { count: Few, is_pasted: Bool, ending: Ending }

type Step = add(Writing) | mend(entry: u8, kept: Kept, writing: Writing) | remove(entry: u8)

fn Desk.write(self, text: Str, writing: Writing) {
  if writing.is_pasted and not text.is_empty() { @tab.paste(field, text) } else { @key_in(text) }
  if writing.ending is :comma_and_leave {
    @tab.press("end")
    @key_in(",")
  }

  // Enter in an empty field would record the arrival.
  @tab.press(
    if writing.ending is :enter and not @tab.value(field).is_blank() { "enter" } else { "tab" }
  )
}

// Returns what now stands in the entry's place.
fn Desk.mend(self, entry: Text, kept: Kept, marks: [Text], writing: Writing) -> List<Text> {
  @pick_up(entry)
  match kept {
    :nowhere => {
      for _ in 0..entry.size { @tab.press("backspace") }
      @write(marks.join(", "), writing)
      copy marks
    }
    :first => {
      @write(marks.map(mark => ", {mark}").join(""), writing)
      [copy entry] + marks
    }
    :last => {
      @tab.press("home")
      @write(marks.map(mark => "{mark},").join(""), writing)
      marks + [copy entry]
    }
  }
}

test "an arrival's cars stand in the order that they were written, however they were mended" (
  steps: [Step; 10],
) with scenarios, test_tabs {
  set_time_limit(2m)
  play(() => {
    desk = open_desk()
    var written: List<Text> = ["EE 1", "EE 2", "EE 3"]
    desk.tab.paste(field, written.join(", "))
    for number, step in steps {
      fresh = List.filled_by(3, i => "EE {number + 1}{i}")
      match step {
        :add(writing) => {
          desk.tab.focus(field)
          desk.write(fresh[..writing.count].join(", "), writing)
          written.extend(fresh[..writing.count])
        }
        :mend(entry, kept, writing) => if not written.is_empty() {
          at = Int(entry) % written.size
          mended = desk.mend(written[at], kept, fresh[..writing.count], writing)
          written = written[..at] + mended + written[at + 1..]
        }
        :remove(entry) => if not written.is_empty() {
          desk.tab.click("Remove: {written.remove(Int(entry) % written.size)}")
        }
      }

      expect desk.tab.texts(css("[data-look=arriving] .mark")) == written.reversed()
    }

    expect desk.record() == written.reversed()
  })
}
