import ./tests/helpers/samples { van_history }

// One letter for each reading: the first of its standing's name.
fn letters(stops: Str) -> Text {
  standings(van_history(stops)).map(standing => standing.name[..1]).join("")
}

test "readings that rise by no more than a tank's range are trusted" {
  expect letters("") == ""
  expect letters("20@10000") == "t"
  expect letters("20@10000 20@10000 20@10625") == "ttt"
}

test "a reading is odd when its neighbors agree" {
  typo = each("1040", "9000", "0.001", "104000", "14000")
  expect letters("20@9600 20@10000 20@{typo} 20@10800 20@11200") == "ttott"
  expect letters("20@10000 20@{typo} 20@10800") == "tot"
}

test "the first and last readings can be odd" {
  expect letters("20@100000 20@10400 20@10800") == "ott"
  expect letters("20@10000 20@10400 20@1080") == "tto"
}

test "when either of two readings would do, both are doubtful" {
  expect letters("20@10000 20@9000") == "dd"
  expect letters("5@10000 5@10400 5@10350 5@10800") == "tddt"
}

test "a tie goes to the explanation that has room for the fuel" {
  expect letters("5@10000 5@10300 5@10100 5@10700") == "tddt"
  expect letters("20@10000 20@10300 20@10100 20@10700") == "ttot"
}

test "typos that agree with each other don't outvote good readings" {
  expect letters("20@10000 20@1040 20@1080 20@11200 20@11600") == "toott"
  expect letters("20@1000 20@10400 20@1080 20@11200 20@11600") == "otott"
}

test "a new odometer isn't a typo" {
  expect letters("20@10000 20@10400 20@10800 20@100 20@500 20@900") == "tttttt"
}

test "readings are compared across unreadable ones" {
  expect letters("20@10000 20@? 20@? 20@? 20@11600 20@1200 20@12400") == "tuuutot"
}
