part of contacts

spec fn are_distinct(ranks: Map<Address, Size>) -> Bool {
  every address, rank in ranks {
    rank < ranks.size and every other, its_rank in ranks { other == address or its_rank != rank }
  }
}

spec fn Contacts.steps_left(self, address: Address) -> Int {
  if @ranks.get(address) is some(rank) { @ranks.size - rank } else { 0 }
}

// Each link goes up in rank, so a path can't loop, and an address's links are oldest first.
spec fn Contacts.is_well_linked(self) -> Bool {
  every address, links in @links {
    (every link in links { 0 < @steps_left(link.parent) < @steps_left(address) })
      and every j in 0..links.size {
        every i in 0..j { not precedes(links[j].since, links[i].since) }
      }
  }
}

spec fn Contacts.link_before(self, address: Address, event: Event) -> Link? {
  @links.get(address)?.last_where(link => precedes(link.since, event))
}

spec fn joins_among(events: [Event], count: Int, date: Moment) -> [Event] {
  events.first_items(count).filter(event => people.still_joins(event, events, date))
}
