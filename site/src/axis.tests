fn whole(n: u8) -> Point { Point { thousandths: Int(n) * one } }

test "every amount is drawn inside the chart, and a larger one is further right" (
  amounts: List<Point>,
) {
  axis = Axis.around(amounts)
  for a in amounts {
    expect 0.0 < axis.place(a) < 100.0
    expect amounts.all(b => (a.thousandths < b.thousandths) == (axis.place(a) < axis.place(b)))
  }
}

test "a lone amount is in the center" {
  amount = whole(each(0, 40))
  expect Axis.around([amount]).place(amount) == 50.0
}

test "of two labels that would collide, the one that's wanted more is kept" {
  wanted = [whole(41), whole(80), whole(40), whole(0), whole(80)]
  expect Axis.around(wanted).labels(wanted) == [whole(0), whole(41), whole(80)]
}
