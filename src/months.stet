// The charges and the log are read a month at a time, by the yard's own clock.
import time { YearMonth }
import zone { Zone }

// The month that's shown, and its neighbors. There's no `next` after the current one.
pub data MonthPage { month: YearMonth, previous: YearMonth?, next: YearMonth? }

// It runs from `start` until just before `end`.
pub data Span { page: MonthPage, start: Moment, end: Moment }

// With no `asked` month, or one that hasn't begun, this gives the current one.
pub fn span(yard_zone: Zone, now: Moment, asked: YearMonth?) -> Span {
  today = yard_zone.to_local(now).date
  current = YearMonth { year: today.year, month: today.month }
  month = if asked is some(earlier) and earlier < current { earlier } else { current }
  following = month.plus_months(1) else panic("the calendar doesn't end this month")
  Span {
    page: MonthPage {
      month,
      previous: month.plus_months(-1),
      next: if month < current { following } else { none },
    },
    start: yard_zone.start_of_day(month.first_day()),
    end: yard_zone.start_of_day(following.first_day()),
  }
}

test "a month begins and ends at the yard's midnight" {
  chicago = zone.parse_posix("CST6CDT,M3.2.0,M11.1.0") else panic("that's a zone")
  evening = time.parse("2027-04-01T02:00:00Z") else panic("that's a time")
  march = span(chicago, evening, each(none, YearMonth.parse("2027-04"), YearMonth.parse("9999-12")))
  expect "{march.page.month}" == "2027-03" and march.page.next is none
  expect march.start == time.parse("2027-03-01T06:00:00Z")
    and march.end == time.parse("2027-04-01T05:00:00Z")
}
