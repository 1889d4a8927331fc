fn rounded(text: Str) -> (Metres, Metres, Metres)? {
  figure = try Figure.read(text)
  (figure.down(), figure.nearest, figure.up())
}

test rounded {
  "30"                          => (30, 30, 30)
  "+30.1000000"                 => (30.1, 30.1, 30.1)
  "30.0004"                     => (30, 30, 30.001)
  "30.0005"                     => (30, 30.001, 30.001)
  "-30.0004"                    => (-30.001, -30, -30)
  "-30.0005"                    => (-30.001, -30.001, -30)
  "30.000000000000000000000001" => (30, 30, 30.001)
  "29.999999999999999999999999" => (29.999, 30, 30)
  ".5"                          => (0.5, 0.5, 0.5)
  "1.5E3"                       => (1500, 1500, 1500)
  "5e-4"                        => (0, 0.001, 0.001)
  "9e-99999999999999999999"     => (0, 0, 0.001)
  "-0e99999999999999999999"     => (0, 0, 0)
}

test "what isn't a number, or is too large to hold, is refused" {
  text = each(
    "",
    "-",
    ".",
    "1,5",
    "NaN",
    "inf",
    "1e12",
    "1e99999999999999999999",
    "99999999999999999999",
  )
  expect Figure.read(text) is none
}

test "a figure is rounded as std rounds a decimal" (count: i32, places: decimal.Places) {
  expected = [Round.floor, :half_up, :ceiling].map(way => {
    Metres.from_ratio(count, 10.pow(places), way) else panic("an i32 fits")
  })

  text = each(decimal.text(count, places), "{count}e-{places}")
  expect rounded(text) == (expected[0], expected[1], expected[2])
}
