import ./history { Settings }
import ./tests/helpers/samples { overflows_in, van_history, verdicts_for }

test "a purchase is impossible when neither reading could be a typo" {
  expect verdicts_for("24@9700 24@10000 24@10010 24@10300") == [(2, :impossible)]
}

test "a typo that's in order and in range is singled out" {
  expect verdicts_for("24@9750 24@10000 24@10030 24@10600") == [(2, :odd_reading(1, 2, 3))]
  expect verdicts_for("24@9700 24@10270 24@10300 24@10550") == [(2, :odd_reading(0, 1, 2))]
}

test "when either reading could be the typo, neither is singled out" {
  expect verdicts_for("20@9500 20@10000 20@10010 20@10500") == [(2, :unclear([1, 2]))]
  expect verdicts_for("20@10000 20@10010") == [(1, :unclear([0, 1]))]
}

test "a first or last reading has no neighbors to settle it" {
  expect verdicts_for("24@9700 24@10000 24@10010") == [(2, :unclear([2]))]
  expect verdicts_for("24@10000 24@10010 24@10300") == [(1, :unclear([0]))]
}

test "the typo can be several purchases back" {
  expect verdicts_for("20@9500 10@10100 10@10110 10@10120 5@10130") == [(3, :odd_reading(0, 1, 2))]
}

test "the readings that single out a typo aren't excused in turn" {
  expect verdicts_for("1@9900 12@10000 12@1005 12@10100") == [(3, :this_or_earlier(2))]
  expect verdicts_for("1@9900 20@10000 1@1005 20@10100") == [(3, :impossible)]
}

test "a reading that's only too far from the others doesn't vouch for its neighbor" {
  // The van really went 700 miles, partly on other fuel, and then 11010 was typed as 10010.
  expect verdicts_for("24@9750 24@10000 1@10700 24@10010") == [(3, :unclear([3]))]

  // The first reading may really be 900, with other fuel after the second.
  expect verdicts_for("12@10000 12@1005 12@10100") == [(2, :unclear([0]))]
  expect verdicts_for("20@10000 1@1005 20@10100") == [(2, :unclear([0]))]
}

test "a typo isn't blamed for the next purchase, which had no room anyway" {
  expect verdicts_for("24@9760 24@10000 5@10010 25@10100 24@10350")[0] == (2, :unclear([2]))
}

test "fills with no driving between them can't all be typos" {
  expect verdicts_for("20@500 20@500 20@500 20@500 20@500")
    == [(1, :unclear([0])), (2, :impossible), (3, :impossible), (4, :unclear([4]))]
}

test "a typo isn't singled out by neighbors that are out of each other's reach" {
  // The van can go 300 miles in one hour plus the slack, but only 360 in two.
  (last, verdict) = each(("10360", Verdict.odd_reading(1, 2, 3)), ("10361", Verdict.unclear([2])))
  purchases = samples.spaced(van_history("24@9750 24@10000 15@10100 5@{last}").purchases, 1h)
  history = History(samples.van(), purchases, Settings { top_speed: 60, slack: 240 })
  expect overflows_in(history).map(overflow => overflow.verdict) == [verdict]
}
