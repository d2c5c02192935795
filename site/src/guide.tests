import ./rules/calendar { Date }
import ./rules/meadow { Fortunes }

test "an account names only what happened" {
  fortunes = Fortunes { starved: 2, smothered: 1, seedlings: 3 }
  report = Report { date: Date { seasons_past: 2 }, blown_in: 2000, blown_out: 3500, fortunes }
  expect account(report)
    == "Autumn blew 2,000 grains in and 3,500 out, so the map lost 1,500."
      + " 3 seedlings came up. 2 clumps starved. 1 clump was smothered."
}
