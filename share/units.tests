import ./amount { of }

test "a unit is plural for none and for more than one" {
  typed: [Str] = ["0", "1/2", "1", "1 1/4"]
  expect typed.map(text => Unit.cup.show(of(text))) == ["0 cups", "½ cup", "1 cup", "1¼ cups"]
  expect Unit.piece.show(of("3")) == "3"
}
