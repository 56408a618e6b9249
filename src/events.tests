import ./samples {
  change_address, confirm, hard_bounce, imported, merge, request, sign_up, soft_bounce, undo,
  unsubscribe,
}

// Reads an event of Ann's on day 1 that has these other fields.
fn read(fields: Str) -> Event {
  Event.from_json(`{"at":"1970-01-02T01:00:00+01:00","address":"Ann@example.com",` + fields + "}")
}

test "each kind of event is read" {
  expect read(`"id":"sign_up 1","type":"sign_up","topic":"news"`) == sign_up(1, "ann", "news")
  expect read(`"id":"confirm 1","type":"confirm","sign_up":"sign_up 0"`) == confirm(1, "ann", 0)
  expect read(`"id":"import 1","type":"import","topic":"news"`) == imported(1, "ann", "news", none)
  expect read(`"id":"import 1","type":"import","topic":"*","confirmed_at":"1970-01-01T00:00:00Z"`)
    == imported(1, "ann", "*", confirmed_on: 0)
  expect read(`"id":"unsubscribe 1","type":"unsubscribe","topic":"*"`) == unsubscribe(1, "ann", "*")
  expect read(`"id":"hard_bounce 1","type":"hard_bounce"`) == hard_bounce(1, "ann")
  expect read(`"id":"soft_bounce 1","type":"soft_bounce"`) == soft_bounce(1, "ann")
  expect read(`"id":"change_address 1","type":"change_address","to":"bob@example.com"`)
    == change_address(1, "ann", to: "bob")
  expect read(`"id":"merge 1","type":"merge","into":"bob@example.com"`)
    == merge(1, "ann", into: "bob")
  expect read(`"id":"request 1","type":"request","topic":"news"`) == request(1, "ann", "news")
  expect read(`"id":"undo 1","type":"undo","move":"merge 0"`)
    == undo(1, merge(0, "ann", into: "bob"))
}

test "an event is written as one flat object" {
  expect json.encode(sign_up(1, "ann", "news"))
    == `{"type":"sign_up","id":"sign_up 1","at":"1970-01-02T00:00:00.000Z",`
      + `"address":"ann@example.com","topic":"news"}`
}

test "a malformed event is refused" {
  fields = each(
    `"id":"","type":"sign_up","topic":"news"`,
    `"id":"1","type":"signup","topic":"news"`,
    `"id":"1","type":"sign_up"`,
    `"id":"1","type":"request"`,
    `"id":"1","type":"undo"`,
    `"id":"1","type":"undo","move":""`,
    `"id":"1","type":"sign_up","topic":"news/"`,
    `"id":"1","type":"sign_up","topic":"news","confirmed":true`,
  )
  expect read(fields) fails json.Error { .. }
}
