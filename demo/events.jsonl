{"id":"1","at":"2026-03-01T10:00:00Z","address":"ann@old.example","type":"sign_up","topic":"*"}
{"id":"2","at":"2026-03-01T10:05:00Z","address":"ann@old.example","type":"confirm","sign_up":"1"}
{"id":"3","at":"2026-04-02T08:00:00Z","address":"bob@example.com","type":"unsubscribe","topic":"news"}
{"id":"4","at":"2026-05-10T12:00:00Z","address":"robert@example.com","type":"import","topic":"*","confirmed_at":"2026-05-01T00:00:00Z"}
{"id":"5","at":"2026-06-15T09:30:00Z","address":"ann@old.example","type":"change_address","to":"ann@new.example"}
{"id":"6","at":"2026-07-01T00:00:00Z","address":"robert@example.com","type":"merge","into":"bob@example.com"}
{"id":"7","at":"2026-08-20T17:45:00Z","address":"cy@example.com","type":"sign_up","topic":"news/weekly"}
{"id":"8","at":"2026-09-05T06:00:00Z","address":"di@example.com","type":"hard_bounce"}
{"id":"9","at":"2027-01-04T09:00:00Z","address":"cy@example.com","type":"request","topic":"news"}
