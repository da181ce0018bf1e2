import ./history { Settings }
import ./tests/helpers/samples { van_history }

// The positions of the purchases that have no room.
fn overflowing(stops: Str) -> List<Size> {
  history = van_history(stops)
  find_overflows(history, readings.standings(history)).map(overflow => overflow.run.last)
}

fn verdicts(stops: Str) -> List<(Size, Verdict)> {
  history = van_history(stops)
  find_overflows(history, readings.standings(history))
    .map(overflow => (overflow.run.last, overflow.verdict))
}

test "the tank may have begun empty, and be filled to the brim" {
  expect overflowing("25@10000 10@10100 10@10200") == []
  expect overflowing("25@10000 10.001@10100 10@10200") == [1]
}

test "a partial fill leaves room for the next" {
  expect overflowing("10@10000 10@10000 5@10000") == []
}

test "purchases that fit in pairs can overflow together" {
  expect overflowing("12@10000 12@10010 12@10020") == [2]
}

test "a long drive can't empty the tank more than once" {
  expect overflowing("5@10000 20@10600 20@10610") == [2]
}

test "a purchase that didn't fit doesn't crowd out the next" {
  expect overflowing("20@10000 20@10010 20@10200") == [1]
  expect overflowing("20@10000 99@10010 20@10200") == []
}

test "fuel bought with an odd or unreadable reading still counts" {
  typo = each("1005", "?")
  expect overflowing("12@10000 12@{typo} 12@10100") == [2]
  expect overflowing("12@10000 11@{typo} 12@10100") == []
}

test "a purchase with an odd reading has to fit by the next trusted one" {
  expect overflowing("20@10000 20@1005 5@10100") == [1]
}

test "nothing is compared across a jump" {
  expect overflowing("5@9600 25@10000 25@100 5@500") == []
}

test "a purchase is impossible when neither reading could be a typo" {
  expect verdicts("24@9700 24@10000 24@10010 24@10300") == [(2, :impossible)]
}

test "a typo that's in order and in range is singled out" {
  expect verdicts("24@9750 24@10000 24@10030 24@10600") == [(2, :odd_reading(1, 2, 3))]
  expect verdicts("24@9700 24@10270 24@10300 24@10550") == [(2, :odd_reading(0, 1, 2))]
}

test "when either reading could be the typo, neither is singled out" {
  expect verdicts("20@9500 20@10000 20@10010 20@10500") == [(2, :unclear([1, 2]))]
  expect verdicts("20@10000 20@10010") == [(1, :unclear([0, 1]))]
}

test "a first or last reading has no neighbors to settle it" {
  expect verdicts("24@9700 24@10000 24@10010") == [(2, :unclear([2]))]
  expect verdicts("24@10000 24@10010 24@10300") == [(1, :unclear([0]))]
}

test "the typo can be several purchases back" {
  expect verdicts("20@9500 10@10100 10@10110 10@10120 5@10130") == [(3, :odd_reading(0, 1, 2))]
}

test "the readings that single out a typo aren't excused in turn" {
  expect verdicts("1@9900 12@10000 12@1005 12@10100") == [(3, :this_or_earlier(2))]
  expect verdicts("1@9900 20@10000 1@1005 20@10100") == [(3, :impossible)]
}

test "a reading that's only too far from the others doesn't vouch for its neighbor" {
  // The van really went 700 miles, partly on other fuel, and then 11010 was typed as 10010.
  expect verdicts("24@9750 24@10000 1@10700 24@10010") == [(3, :unclear([3]))]

  // The first reading may really be 900, with other fuel after the second.
  expect verdicts("12@10000 12@1005 12@10100") == [(2, :unclear([0]))]
  expect verdicts("20@10000 1@1005 20@10100") == [(2, :unclear([0]))]
}

test "a typo isn't blamed for the next purchase, which had no room anyway" {
  expect verdicts("24@9760 24@10000 5@10010 25@10100 24@10350")[0] == (2, :unclear([2]))
}

test "fills with no driving between them can't all be typos" {
  expect verdicts("20@500 20@500 20@500 20@500 20@500")
    == [(1, :unclear([0])), (2, :impossible), (3, :impossible), (4, :unclear([4]))]
}

test "a purchase that was let off as a typo doesn't make a later one impossible" {
  expect verdicts("24@9760 24@10000 15@10010 5@10250 25@10350 20@10550")
    == [(2, :odd_reading(1, 2, 3)), (4, :this_or_earlier(2))]
}

test "a set-aside purchase shares the blame if it's just big enough" {
  expect verdicts("24@9760 20@10000 5@? 15@10100 20@10300") == [(3, :this_or_earlier(2))]
  expect verdicts("24@9760 20@10000 5@? 15.001@10100 20@10300") == [(3, :impossible)]
}

test "a later set-aside purchase that's too small doesn't hide an earlier one" {
  expect verdicts("24@9760 20@10000 10@? 1@? 10@10100 20@10300") == [(4, :this_or_earlier(2))]
}

test "a set-aside purchase doesn't excuse an overflow among the purchases after it" {
  expect verdicts("24@9760 20@10000 20@? 15@10300 15@10300 20@10500") == [(4, :impossible)]
}

test "fuel that wasn't counted can't share the blame" {
  expect verdicts("24@9760 20@10000 99@? 20@10100 20@10300") == [(3, :impossible)]
  expect verdicts("24@9760 20@10000 20@? 16@10050 1@10100") == [(2, :impossible), (3, :impossible)]
}

test "one set-aside purchase can share the blame more than once" {
  expect verdicts("24@9760 20@10000 15@? 10@10100 10@10150 20@10350")
    == [(3, :this_or_earlier(2)), (4, :this_or_earlier(2))]
}

test "a reading is set aside whichever flag marks it, even a later one" {
  expect verdicts("16@10100 22@10100 6@10100") == [(1, :impossible)]
  expect verdicts("16@10100 22@10100 6@10100 15@10100")
    == [(1, :this_or_earlier(0)), (3, :unclear([0, 3]))]
}

test "a typo isn't singled out by neighbors that are out of each other's reach" {
  // The van can go 300 miles in one hour plus the slack, but only 360 in two.
  (last, verdict) = each(("10360", Verdict.odd_reading(1, 2, 3)), ("10361", Verdict.unclear([2])))
  purchases = samples.spaced(van_history("24@9750 24@10000 15@10100 5@{last}").purchases, 1h)
  history = History(samples.van(), purchases, Settings { top_speed: 60, slack: 240 })
  expect find_overflows(history, readings.standings(history)).map(overflow => overflow.verdict)
    == [verdict]
}
