// What a player has earned by doubling.
import json { Json }
import ./call { Call }
import ./seat { Money, Rate }

pub data Fee { service: Text, amount: Rate }
pub data Statement { fees: List<Fee>, total: Money }
pub Statement is Json

pub data Payee { player: Text, name: Text, services: Int, total: Money }

// `unanswered` is what each player would be owed if their acceptances were recorded. It isn't part
// of the total.
pub data Payroll { players: List<Payee>, total: Money, unanswered: List<Payee> }
pub Payroll is Json

// Until a service begins it could still be declined or canceled, so its fee isn't owed yet.
fn is_owed(made: Call, now: Moment) -> Bool {
  claim result
    == (made.status is :accepted and made.seat.doubles.size > 0 and made.slot.starts <= now)

  made.status is :accepted and made.seat.is_doubling() and made.slot.has_begun(now)
}

// `calls` are one player's, by the id of their service.
pub fn draw_up(calls: Map<Text, Call>, now: Moment) -> Statement {
  // Each service at which they doubled has one fee, and no other has any.
  claim every id: Text {
    result.fees.count(fee => fee.service == id)
      == if calls.get(id) is some(made) and is_owed(made, now) { 1 } else { 0 }
  }

  claim every fee in result.fees { calls.get(fee.service)?.seat.doubling_fee == fee.amount }
  claim result.total == result.fees.sum(fee => Money(fee.amount))

  var fees = List<Fee>()
  for id, made in calls {
    if is_owed(made, now) {
      fees.push(Fee { service: id, amount: made.seat.doubling_fee })
    }
  }

  total = fees.sum(fee => Money(fee.amount))
  Statement { fees, total }
}
