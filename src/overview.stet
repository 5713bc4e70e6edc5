// The first screen: each house that someone may see, with whatever in it is waiting for a person.
import server/backend { Now, ServerZone, User }
import ./access
import ./dates { today }
import ./houses { Standing }
import ./payouts { ListedPayout, Transfer }
import ./repairs { ListedRepair }
import ./state { State }

pub data Overview {
  house: Standing,
  to_answer: List<ListedRepair>,
  to_bill: List<ListedRepair>,
  to_send: List<ListedPayout>,
  to_transfer: List<Transfer>,
}

export query list(user: User, db: State, zone: ServerZone, now: Now) -> List<Overview> {
  date = today(zone, now)
  access.houses(db, user).map(visible => {
    all_repairs = repairs.listed(visible.house.book, date)
    Overview {
      house: houses.standing(db, user, visible, date),
      to_answer: all_repairs.filter(listed => listed.repair.stage is :proposed),
      to_bill: all_repairs.filter(listed => listed.repair.stage is :approved),
      to_send: payouts.listed(visible.house.book)
        .filter(listed => listed.payout.status is :requested),
      to_transfer: if access.is_manager(user) {
        payouts.transfers_to_make(visible.house.book)
      } else {
        []
      },
    }
  })
}
