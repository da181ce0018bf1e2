import ./tests/helpers/samples { overflows_in, van_history }

// The positions of the purchases that have no room.
fn overflowing(stops: Str) -> List<Size> {
  overflows_in(van_history(stops)).map(overflow => overflow.run.last)
}

test "the tank may have begun empty, and be filled to the brim" {
  expect overflowing("25@10000 10@10100 10@10200") == []
  expect overflowing("25@10000 10.001@10100 10@10200") == [1]
}

test "a partial fill leaves room for the next" {
  expect overflowing("10@10000 10@10000 5@10000") == []
}

test "purchases that fit in pairs can overflow together" {
  expect overflowing("12@10000 12@10010 12@10020") == [2]
}

test "a long drive can't empty the tank more than once" {
  expect overflowing("5@10000 20@10600 20@10610") == [2]
}

test "a purchase that didn't fit doesn't crowd out the next" {
  expect overflowing("20@10000 20@10010 20@10200") == [1]
  expect overflowing("20@10000 99@10010 20@10200") == []
}

test "fuel bought with an odd or unreadable reading still counts" {
  typo = each("1005", "?")
  expect overflowing("12@10000 12@{typo} 12@10100") == [2]
  expect overflowing("12@10000 11@{typo} 12@10100") == []
}

test "a purchase with an odd reading has to fit by the next trusted one" {
  expect overflowing("20@10000 20@1005 5@10100") == [1]
}

test "nothing is compared across a jump" {
  expect overflowing("5@9600 25@10000 25@100 5@500") == []
}
