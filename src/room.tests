import ./tests/helpers/samples { overflows_in, van_history, verdicts_for }

// The positions of the purchases that have no room.
fn overflowing(stops: Str) -> List<Size> {
  overflows_in(van_history(stops)).map(overflow => overflow.run.last)
}

test "the tank may have begun empty, and be filled to the brim" {
  expect overflowing("25@10000 10@10100 10@10200") == []
  expect overflowing("25@10000 10.001@10100 10@10200") == [1]
}

test "a partial fill leaves room for the next" {
  expect overflowing("10@10000 10@10000 5@10000") == []
}

test "purchases that fit in pairs can overflow together" {
  expect overflowing("12@10000 12@10010 12@10020") == [2]
}

test "a long drive can't empty the tank more than once" {
  expect overflowing("5@10000 20@10600 20@10610") == [2]
}

test "a purchase that didn't fit doesn't crowd out the next" {
  expect overflowing("20@10000 20@10010 20@10200") == [1]
  expect overflowing("20@10000 99@10010 20@10200") == []
}

test "fuel bought with an odd or unreadable reading still counts" {
  typo = each("1005", "?")
  expect overflowing("12@10000 12@{typo} 12@10100") == [2]
  expect overflowing("12@10000 11@{typo} 12@10100") == []
}

test "a purchase with an odd reading has to fit by the next trusted one" {
  expect overflowing("20@10000 20@1005 5@10100") == [1]
}

test "nothing is compared across a jump" {
  expect overflowing("5@9600 25@10000 25@100 5@500") == []
}

test "a purchase that was let off as a typo doesn't make a later one impossible" {
  expect verdicts_for("24@9760 24@10000 15@10010 5@10250 25@10350 20@10550")
    == [(2, :odd_reading(1, 2, 3)), (4, :this_or_earlier(2))]
}

test "a set-aside purchase shares the blame if it's just big enough" {
  expect verdicts_for("24@9760 20@10000 5@? 15@10100 20@10300") == [(3, :this_or_earlier(2))]
  expect verdicts_for("24@9760 20@10000 5@? 15.001@10100 20@10300") == [(3, :impossible)]
}

test "a later set-aside purchase that's too small doesn't hide an earlier one" {
  expect verdicts_for("24@9760 20@10000 10@? 1@? 10@10100 20@10300") == [(4, :this_or_earlier(2))]
}

test "a set-aside purchase doesn't excuse an overflow among the purchases after it" {
  expect verdicts_for("24@9760 20@10000 20@? 15@10300 15@10300 20@10500") == [(4, :impossible)]
}

test "fuel that wasn't counted can't share the blame" {
  expect verdicts_for("24@9760 20@10000 99@? 20@10100 20@10300") == [(3, :impossible)]
  expect verdicts_for("24@9760 20@10000 20@? 16@10050 1@10100")
    == [(2, :impossible), (3, :impossible)]
}

test "one set-aside purchase can share the blame more than once" {
  expect verdicts_for("24@9760 20@10000 15@? 10@10100 10@10150 20@10350")
    == [(3, :this_or_earlier(2)), (4, :this_or_earlier(2))]
}

test "a reading is set aside whichever flag marks it, even a later one" {
  expect verdicts_for("16@10100 22@10100 6@10100") == [(1, :impossible)]
  expect verdicts_for("16@10100 22@10100 6@10100 15@10100")
    == [(1, :this_or_earlier(0)), (3, :unclear([0, 3]))]
}
