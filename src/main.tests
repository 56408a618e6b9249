// These tests run the real main on a simulated machine.
import server/scenarios { CommandResult, run_command, start_command, write_file }

const policy_file = `{"confirm_within_days":7,"lifetime_days":100,"topics":{"offers":{},"news":{}}}`

const ann_signs_up = `{"type":"sign_up","id":"1","at":"2001-01-01T00:00:00.000Z",`
  + `"address":"ann@example.com","topic":"news"}`

const ann_confirms = `{"type":"confirm","id":"2","at":"2001-01-02T00:00:00.000Z",`
  + `"address":"ann@example.com","sign_up":"1"}`

fn with_tool(scene: fn()) {
  events = "{ann_confirms}\r\n\r\n{ann_signs_up}"
  scenarios.run(main, autostart: false, files: [("policy", policy_file), ("events", events)], scene)
}

fn no_consent(name: Str, topic: Str) -> Text {
  `{"address":"`
    + name
    + `@example.com","topic":"`
    + topic
    + `","may_send":false,"may_ask":true,"reason":"no_consent"}`
    + "\n"
}

fn refusal(exit_code: u8, message: Str) -> CommandResult {
  CommandResult { exit_code, stderr: "consent: {message}\n" }
}

test "it answers for every address and topic" with scenarios {
  yes = `{"address":"ann@example.com","topic":"news","may_send":true,"may_ask":false,`
    + `"reason":"consented","event":`
    + ann_signs_up
    + `,"confirmation":`
    + ann_confirms
    + `,"expires_at":"2001-04-12T00:00:00.000Z"`
    + "}\n"
  with_tool(() => {
    expect run_command("policy events --at 2001-02-01T00:00:00Z")
      == CommandResult { stdout: yes + no_consent("ann", "offers") }
    expect run_command("policy events --at 2000-01-01T00:00:00Z") == CommandResult {}
  })
}

test "an expiry is written to the microsecond, and left out past the year 9999" with scenarios {
  (at, ending) = each(
    ("9999-09-22T23:59:59.999999Z", `},"expires_at":"9999-12-31T23:59:59.999999Z"}`),
    ("9999-09-23T00:00:00Z", `"sign_up":"1"}}`),
  )
  events = "{ann_signs_up}\n{ann_confirms}"
    .replace("2001-01-01T00:00:00.000Z", at)
    .replace("2001-01-02T00:00:00.000Z", at)
  with_tool(() => {
    write_file("events", events)
    expect run_command("policy events --topic news --at {at}").stdout.ends_with("{ending}\n")
  })
}

const ann_is_asked = `{"type":"request","id":"3","at":"2001-04-01T00:00:00.000Z",`
  + `"address":"ann@example.com","topic":"news"}`

fn policy_with_asking(wait_days: Int, max_unanswered: Int) -> Text {
  policy_file.trim_suffix("}")
    + `,"asking":{"renew_within_days":30,`
    + "\"wait_days\":{wait_days},\"max_unanswered\":{max_unanswered}}}"
}

test "a renewal is printed with whatever holds it back" with scenarios {
  too_soon = `,"held_back":"too_soon","request":` + ann_is_asked
  (wait_days, max_unanswered, may_ask, ending) = each(
    (14, 2, false, too_soon + `,"wait_until":"2001-04-15T00:00:00.000Z"`),
    (3652425, 2, false, too_soon),
    (14, 1, false, `,"held_back":"too_many","request":` + ann_is_asked),
    (1, 2, true, ""),
  )
  yes = `{"address":"ann@example.com","topic":"news","may_send":true,`
    + "\"may_ask\":{may_ask},\"reason\":\"consented\","
    + "\"event\":{ann_signs_up},\"confirmation\":{ann_confirms},"
    + `"expires_at":"2001-04-12T00:00:00.000Z"`
  with_tool(() => {
    write_file("policy", policy_with_asking(wait_days, max_unanswered))
    write_file("events", "{ann_signs_up}\n{ann_confirms}\n{ann_is_asked}")
    expect run_command("policy events --topic news --at 2001-04-02T00:00:00Z")
      == CommandResult { stdout: yes + ending + "}\n" }
  })
}

test "whoever left is printed as neither to be mailed nor asked" with scenarios {
  ann_leaves = `{"type":"unsubscribe","id":"3","at":"2001-01-03T00:00:00.000Z",`
    + `"address":"ann@example.com","topic":"*"}`
  no = `{"address":"ann@example.com","topic":"news","may_send":false,"may_ask":false,`
    + `"reason":"unsubscribed","event":`
    + ann_leaves
    + "}\n"
  with_tool(() => {
    write_file("events", "{ann_leaves.replace("ann@", "ANN@")}\n{ann_signs_up}\n{ann_confirms}")
    expect run_command("policy events --topic news --at 2001-02-01T00:00:00Z")
      == CommandResult { stdout: no }
  })
}

const ann_mistypes = `{"type":"change_address","id":"3","at":"2001-01-03T00:00:00.000Z",`
  + `"address":"ann@example.com","to":"anan@example.com"}`

const ann_undoes = `{"type":"undo","id":"fix-17","at":"2001-01-04T00:00:00.000Z",`
  + `"address":"ann@example.com","move":"3"}`

test "an undone typo is only answered if it's a listed recipient" with scenarios {
  with_tool(() => {
    write_file("mended", "{ann_signs_up}\n{ann_confirms}\n{ann_mistypes}\n{ann_undoes}")
    expect run_command("policy mended --at 2001-01-04T00:00:00Z")
      == run_command("policy events --at 2001-01-04T00:00:00Z")

    write_file("list", "anan@example.com")
    expect run_command("policy mended --recipients list --topic news --at 2001-01-04T00:00:00Z")
      == CommandResult { stdout: no_consent("anan", "news") }
  })
}

test "a bad undo is refused by its id, even if it's after the time asked about" with scenarios {
  no_move = "it undoes no recorded merge or change of its address"
  (right, wrong, problem) = each(
    (`"3"`, `"1"`, no_move),
    ("ann@", "anan@", no_move),
    ("01-04", "01-02", "it's dated before the move that it undoes"),
  )
  with_tool(() => {
    write_file("bad", "{ann_signs_up}\n{ann_mistypes}\n{ann_undoes.replace(right, wrong)}")
    expect run_command("policy bad --at 2001-01-01T00:00:00Z")
      == refusal(1, "bad: event fix-17: {problem}")
  })
}

test "an unsubscribe with stray text around its address is refused, and not lost" with scenarios {
  typed =
    each("'ann@example.com", "'ann@example.com'", "ann@example.com&list=news", "ann@example.com/")
  ann_leaves = `{"type":"unsubscribe","id":"3","at":"2001-01-03T00:00:00.000Z",`
    + `"address":"`
    + typed
    + `","topic":"*"}`
  with_tool(() => {
    write_file("bad", "{ann_signs_up}\n{ann_confirms}\n{ann_leaves}")
    expect run_command("policy bad --topic news --at 2001-02-01T00:00:00Z")
      == refusal(1, `bad: line 3: "address": must be an email address`)
  })
}

test "an opening quote is refused in a move and in a list of recipients too" with scenarios {
  (kind, field) = each(("change_address", "to"), ("merge", "into"))
  move = ann_signs_up
    .replace("sign_up", kind)
    .replace(`"topic":"news"`, "\"{field}\":\"‘bob@example.com\"")
  with_tool(() => {
    write_file("bad", move)
    expect run_command("policy bad")
      == refusal(1, "bad: line 1: \"{field}\": must be an email address")

    write_file("bad", "o'brien@example.com\n 'ann@example.com\n")
    expect run_command("policy events --recipients bad")
      == refusal(1, "bad: line 2: must be an email address")
  })
}

test "the time is now unless one is given" with scenarios {
  with_tool(() => {
    expect run_command("policy events --topic news").stdout.contains(`"reason":"expired"`)
  })
}

test "a list of recipients is answered in its order, once each" with scenarios {
  with_tool(() => {
    write_file("list", "\u{feff}zoe@example.com\nann@example.com\n\nZoe@Example.com\n")
    expect run_command("policy events --recipients list --topic offers --topic offers")
      == CommandResult { stdout: no_consent("zoe", "offers") + no_consent("ann", "offers") }
  })
}

test "an event or a recipient is the same however its address is spelled" with scenarios {
  imported = `{"type":"import","id":"1","at":"2001-01-01T00:00:00.000Z",`
    + `"address":"ann@xn--bcher-kva.example","topic":"*","confirmed_at":"2001-01-01T00:00:00.000Z"}`
  yes = `{"address":"ann@xn--bcher-kva.example","topic":"*","may_send":true,"may_ask":false,`
    + "\"reason\":\"consented\",\"event\":{imported},\"confirmation\":{imported},"
    + `"expires_at":"2001-04-11T00:00:00.000Z"}`
    + "\n"
  tagged = no_consent("ann+news", "*").replace("example.com", "xn--bcher-kva.example")
  with_tool(() => {
    write_file("events", "{imported.replace("ann@xn--bcher-kva", "Ann@Bücher")}\n{imported}")
    write_file("list", "zoe@example.com\r\n ANN@xn--bcher-kva.example. \nann+news@bücher.example\n")
    expect run_command("policy events --topic * --recipients list --at 2001-02-01T00:00:00Z")
      == CommandResult { stdout: no_consent("zoe", "*") + yes + tagged }
  })
}

test "a reused id is refused, even if it's after the time asked about" with scenarios {
  with_tool(() => {
    write_file("bad", "{ann_signs_up}\n{ann_is_asked.replace(`"3"`, `"1"`)}")
    expect run_command("policy bad --at 2001-02-01T00:00:00Z")
      == refusal(1, "bad: event 1: a different event has the same id")
  })
}

test "a mistake in a file is reported, and nothing is printed" with scenarios {
  with_tool(() => {
    write_file("bad", "ann@example.com\nbob\n")
    expect run_command("policy events --recipients bad")
      == refusal(1, "bad: line 2: must be an email address")

    write_file("bad", "{ann_signs_up}\n{ann_confirms.replace("ann@", "ann")}")
    expect run_command("policy bad")
      == refusal(1, `bad: line 2: "address": must be an email address`)

    write_file("bad", ann_confirms)
    expect run_command("policy bad")
      == refusal(1, "bad: event 2: it confirms no recorded sign-up of its address")

    write_file("bad", policy_file.replace("offers", "offers/partners"))
    expect run_command("bad events")
      == refusal(1, "bad: the topic offers/partners is listed, but its parent isn't")

    write_file("bad", policy_with_asking(14, max_unanswered: 0))
    expect run_command("bad events")
      == refusal(1, `bad: "asking.max_unanswered": must be 1 to 3652425`)
  })
}

test "an unknown field is reported with just its line in the file" with scenarios {
  misspelled = `{"type":"import","id":"3","at":"2001-01-03T00:00:00.000Z",`
    + `"address":"bob@example.com","topic":"news","confirmed":"2001-01-01T00:00:00.000Z"}`
  with_tool(() => {
    write_file("bad", "{ann_signs_up}\n{ann_confirms}\n{misspelled}\n")
    expect run_command("policy bad")
      == refusal(1, "bad: line 3: confirmed isn't allowed here. Did you mean confirmed_at?")

    write_file("bad", policy_file.replace("topics", "topic"))
    expect run_command("bad events")
      == refusal(1, "bad: line 1: topic isn't allowed here. Did you mean topics?")
  })
}

test "however an event is damaged, its error has one line number and all its words" with scenarios {
  typo = each("", "x", "\"", "\r")
  with_tool(() => {
    for at in 0..ann_signs_up.size {
      damaged = "{ann_signs_up[..at]}{typo}{ann_signs_up[at + 1..]}"
      _ = Event.from_json(damaged) catch e {
        write_file("bad", "\n".repeat(at) + damaged)
        report = run_command("policy bad").stderr
        words = report.trim_prefix("consent: bad: line {at + 1}: ").trim_end()
        expect not words.contains("line ")
        expect "{e}" == words or "{e}" == "line 1: {words}"
      }
    }
  })
}

test "a line that isn't UTF-8 is a mistake in its file" with scenarios {
  with_tool(() => {
    write_file("bad", concat(["{ann_signs_up}\n\n", [0xe9], "\n"]))
    expect run_command("policy bad") == refusal(1, "bad: line 3: must be text in UTF-8")

    write_file("bad", concat(["ann@example.com\r\nren", [0xe9], "@example.com\r\n"]))
    expect run_command("policy events --recipients bad")
      == refusal(1, "bad: line 2: must be text in UTF-8")
  })
}

test "a mistake on the command line exits with 2" with scenarios {
  with_tool(() => {
    expect run_command("policy events --topic news --topic sport")
      == refusal(2, "the topic sport isn't in the policy")
    expect run_command("policy missing") == refusal(2, `"missing": no such file or folder`)
    expect run_command("policy events --at yesterday").exit_code == 2
  })
}

test "a reader that goes away ends the tool with 141" with scenarios {
  with_tool(() => {
    process = start_command("policy events")
    process.close_output()
    expect process.wait_for_exit(1m) == 141
  })
}
