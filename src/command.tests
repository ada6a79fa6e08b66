expect parse(" JOIN Lantern  Ann-2 ") == :join("lantern", "ann-2")
expect parse("join a 1234567890123456") == :join("a", "1234567890123456")
expect parse("join a 12345678901234567") fails :bad_join
expect parse("join lantern") fails :bad_join
expect parse("join lantern a:b") fails :bad_join
expect parse("quit") == :quit
expect parse("  ") == :blank
expect parse("dance") fails :unknown
expect parse([0xff]) fails :unknown
