import ./tests/helpers/samples { verdicts_for }

test "a purchase that was let off as a typo doesn't make a later one impossible" {
  expect verdicts_for("24@9760 24@10000 15@10010 5@10250 25@10350 20@10550")
    == [(2, :odd_reading(1, 2, 3)), (4, :this_or_earlier(2))]
}

test "a set-aside purchase shares the blame if it's just big enough" {
  expect verdicts_for("24@9760 20@10000 5@? 15@10100 20@10300") == [(3, :this_or_earlier(2))]
  expect verdicts_for("24@9760 20@10000 5@? 15.001@10100 20@10300") == [(3, :impossible)]
}

test "a later set-aside purchase that's too small doesn't hide an earlier one" {
  expect verdicts_for("24@9760 20@10000 10@? 1@? 10@10100 20@10300") == [(4, :this_or_earlier(2))]
}

test "a set-aside purchase doesn't excuse an overflow among the purchases after it" {
  expect verdicts_for("24@9760 20@10000 20@? 15@10300 15@10300 20@10500") == [(4, :impossible)]
}

test "fuel that wasn't counted can't share the blame" {
  expect verdicts_for("24@9760 20@10000 99@? 20@10100 20@10300") == [(3, :impossible)]
  expect verdicts_for("24@9760 20@10000 20@? 16@10050 1@10100")
    == [(2, :impossible), (3, :impossible)]
}

test "one set-aside purchase can share the blame more than once" {
  expect verdicts_for("24@9760 20@10000 15@? 10@10100 10@10150 20@10350")
    == [(3, :this_or_earlier(2)), (4, :this_or_earlier(2))]
}

test "a reading is set aside whichever flag marks it, even a later one" {
  expect verdicts_for("16@10100 22@10100 6@10100") == [(1, :impossible)]
  expect verdicts_for("16@10100 22@10100 6@10100 15@10100")
    == [(1, :this_or_earlier(0)), (3, :unclear([0, 3]))]
}
