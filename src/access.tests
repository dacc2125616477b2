// Tests that the lists of services, calls and fees go by time, whatever the offsets and the pages.
import time
import ./samples { concert_at, flautist, piccolo_need }

type Few = Int where 0 <= it <= 3
type StartHour = Int where 0 <= it < 120
type Diary = List<(StartHour, time.Offset)> where it.size <= 12

// Ann, a member, and Sam, a substitute, double at each service. A service's id is its hour.
fn both_doubling_at(diary: [(StartHour, time.Offset)]) -> State {
  var state = State {}
  ann = flautist(instruments: ["flute", "piccolo"], weekly_cap: 100)
  state.add_player("ann", ann)
  state.add_player("sam", Player { ..ann, name: "Sam", role: :substitute })
  state.set_rate("piccolo", 30)

  now = Moment.epoch() - 1h
  for (hour, offset) in diary {
    (id, starts) = ("{hour}", Moment.epoch() + 1h * hour)
    when = Slot { starts, ends: starts + 1h, offset }
    state.schedule(id, Service { ..concert_at(1h * hour), slot: when }, now)
    state.add_seats(id, [Need { ..piccolo_need, count: 2 }], now)
    state.book_substitute(id, 1, "sam")
    state.rotate(id, now)
    state.accept(Viewer { id: "ann", standing: :member }, id, "ann", now)
  }

  state
}

fn all_pages(page_at: fn(Str) -> store.Page<Text>) -> List<Text> {
  var items = List<Text>(), cursor = ""
  loop {
    page = page_at(cursor)
    items.extend(page.items)
    cursor = page.next else return items
  }
}

test "each list has just the period's services, in order of time" (
  drawn: Diary,
  first_day: Few,
  more_days: Few,
  more_per_page: Few,
) {
  var diary = drawn.sorted_by(each => each.0)
  diary.dedup_by(each => each.0)
  state = both_doubling_at(diary)

  period = Period {
    from: time.Date { year: 1970, month: 1, day: 1 + first_day },
    to: time.Date { year: 1970, month: 1, day: 1 + first_day + more_days },
  }

  expected = diary
    .filter(((hour, offset)) => {
      period.from <= time.date(Moment.epoch() + 1h * hour + 1m * offset) <= period.to
    })
    .map(each => "{each.0}")

  limit = 1 + more_per_page
  for viewer in [state.viewer_for("ann", 0), state.viewer_for("sam", 0)] {
    expect expected == all_pages(cursor => {
      page = state.schedule_page(viewer, period, cursor, limit)
      store.Page { items: page.items.map(each => each.0), next: page.next }
    })

    expect expected == all_pages(cursor => {
      page = state.calls_page(viewer, viewer.id, period, cursor, limit) else panic("it's their own")
      store.Page { items: page.items.map(each => each.service_id), next: page.next }
    })

    earned = state.statement_of(viewer.id, period, Moment.epoch() + 120h)
    expect expected == earned.fees.map(fee => fee.service)
  }
}
