// How times and periods are written in requests and replies.
import error
import format { Flat }
import time { Timestamp }
import url
import server/http { Later, Request }
import ../slot { Period, Slot }

pub fn read_slot(starts: Str, ends: Str) -> Slot {
  (start, offset) = read_time("starts", starts)
  (end, _) = read_time("ends", ends)
  error.check_field(
    "ends",
    Slot.between(start, end, offset),
    "must be after the start, by 24 hours at most",
  )
}

fn read_time(field: Str, text: Str) -> (Moment, time.Offset) {
  (timestamp, offset) = Timestamp.parse_zoned(text) catch _ {
    fail error.with_field(error.bad_request("write a time as 2030-03-05T19:30:00+01:00"), field)
  }

  (timestamp.moment(), offset)
}

pub fn local_text(moment: Moment, offset: time.Offset) -> Text {
  Timestamp.of(moment).format_with_offset(offset)
}

const first_date = time.Date { year: 0, month: 1, day: 1 }
const last_date = time.Date { year: 9999, month: 12, day: 31 }

// This reads ?from=2030-03-01&to=2030-03-31. Either may be left out. Its fields are private, so a
// route can't get at them unless the query's names have been checked.
pub type Dates { from: time.Date = first_date, to: time.Date = last_date }
pub Dates is http.Query

fn Dates.period(self) -> Period {
  error.check(@from <= @to, "from can't be after to")
  Period { from: @from, to: @to }
}

type PageSize = Int where 1 <= it <= 200

pub data Paging is http.Query { cursor: Text = "", limit: PageSize = 50 }
pub data PagedDates is http.Query { dates: Flat<Dates>, paging: Flat<Paging> }

pub fn read_period(request: Request, query: Later<Dates>) -> Period {
  read_whole(request, query).period()
}

pub fn read_paged_period(request: Request, query: Later<PagedDates>) -> (Period, Paging) {
  sent = read_whole(request, query)
  (sent.dates.value.period(), sent.paging.value)
}

const names_in<T: http.Query>: List<Str> = format.names_of<T, http.InQuery>()

// The library ignores a name that T doesn't have, so a misspelled date would mean all time.
fn read_whole<T: http.Query + http.Input>(request: Request, query: Later<T>) -> T {
  (_, sent) = request.target().cut('?')
  for each in url.parse_query(sent else "") {
    if not names_in<T>.has(each.name) {
      refusal = error.bad_request("isn't a known field", code: "unknown_name")
      fail error.with_field(refusal, each.name)
    }
  }

  query.read()
}
