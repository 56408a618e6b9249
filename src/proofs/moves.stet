part of moves

spec fn Moves.is_well_linked(self) -> Bool {
  @homes.size == @periods.size and every position, period in @periods {
    (period.next is none) == (period.ended_by is none) and match period.next {
      some(next) => Int(next) < @homes.size and @homes[Int(next)] == @homes[position]
      none => @homes[position] == period.address
        and @by_address.get(period.address)?.last() is some(last)
        and Int(last) == position
    }
  }
}

// An address's periods are its own, and each ended no later than the next.
spec fn Moves.is_well_listed(self) -> Bool {
  every address, ids in @by_address {
    ids.size > 0
      and (every id in ids { Int(id) < @periods.size and @periods[id].address == address })
      and every j in 0..ids.size {
        every i in 0..j {
          @periods[ids[i]].ended_by is some(end)
            and (if @periods[ids[j]].ended_by is some(later) { not precedes(later, end) })
        }
      }
  }
}

spec fn Moves.is_open(self, id: PeriodId) -> Bool {
  @periods.get(Int(id)) is some(period) and period.next is none
}

spec fn Moves.is_no_later_than(self, event: Event) -> Bool {
  every period in @periods {
    if period.ended_by is some(end) { not precedes(event, end) }
  }
}

spec fn Moves.ended_before(self, id: PeriodId, consent: Event) -> Bool {
  @periods.get(Int(id)) is some(period)
    and period.ended_by is some(end)
    and not is_given_before(consent, end)
}

spec fn Moves.now_at(self, address: Address) -> Address {
  last = @by_address.get(address)?.last() else return address
  @homes.get(Int(last)) else address
}

// Only the links differ.
spec fn Moves.is_same_as(self, before: Moves) -> Bool {
  identical(@by_address, before.by_address)
    and @homes == before.homes
    and @periods.size == before.periods.size
    and every position, period in @periods {
      period.address == before.periods[position].address
        and period.ended_by == before.periods[position].ended_by
    }
}

spec fn Moves.keeps_open_periods(self, before: Moves) -> Bool {
  every position, period in before.periods {
    if period.next is none {
      @periods.get(position) is some(now) and now.next is none and now.address == period.address
    }
  }
}

spec fn Moves.answers_as(self, before: Moves) -> Bool {
  (every address: Address { @given_up_by(address) == before.given_up_by(address) })
    and (every address: Address { @now_at(address) == before.now_at(address) })
    and every consent: Event { @holder(consent) == before.holder(consent) }
}
