// Lists of doubling fees, and their totals. A statement has one player's fees for their calls of
// one status, and they're owed only if that's `accepted`. The payroll also sums up a statement of
// each player's unanswered calls.
import json { Json }
import ./call { Call, Status }
import ./seat { Money, Rate }

pub data Fee { service: Text, amount: Rate }
pub data Statement { fees: List<Fee>, total: Money }
pub Statement is Json

pub data Payee { player: Text, name: Text, services: Int, total: Money }

// `unanswered` is what each player would be owed if their acceptances were recorded. It isn't part
// of the total.
pub data Payroll { players: List<Payee>, total: Money, unanswered: List<Payee> }
pub Payroll is Json

// Lists the fees of those of `calls` that have that status. They're one player's doubling calls, by
// the id of their service. Until a service begins it could still be declined or canceled, so its
// fee doesn't count yet.
pub fn draw_up(calls: Map<Text, Call>, status: Status, now: Moment) -> Statement {
  // Each call with that status has one fee once its service has begun, and no other has any.
  claim every id: Text {
    result.fees.count(fee => fee.service == id)
      == if calls.get(id) is some(made) and made.status == status and made.slot.starts <= now {
        1
      } else {
        0
      }
  }

  claim every fee in result.fees { calls.get(fee.service)?.seat.doubling_fee == fee.amount }
  claim result.total == result.fees.sum(fee => Money(fee.amount))

  var fees = List<Fee>()
  for id, made in calls {
    if made.status == status and made.slot.has_begun(now) {
      fees.push(Fee { service: id, amount: made.seat.doubling_fee })
    }
  }

  total = fees.sum(fee => Money(fee.amount))
  Statement { fees, total }
}

pub fn Statement.summed_up(self, player: Str, name: Str) -> Payee {
  Payee { player, name, services: @fees.size, total: @total }
}
