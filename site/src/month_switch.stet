// Shows which month a screen is about, with buttons for the ones beside it.
import icons { Icon }
import locale
import time { YearMonth }
import ../../src/months { MonthPage }

pub view MonthSwitch(page: MonthPage, on.change: YearMonth?) {
  <div class="row month-switch">
    <button
      class="icon"
      aria-label="Previous month"
      disabled={page.previous is none}
      on.click={on.change(page.previous)}
    >
      <Icon name={icons.chevron_left}/>
    </button>
    <strong role="status">"{locale.month_name(page.month.month)} {page.month.year}"</strong>
    <button
      class="icon"
      aria-label="Next month"
      disabled={page.next is none}
      on.click={on.change(page.next)}
    >
      <Icon name={icons.chevron_right}/>
    </button>
  </div>
}
