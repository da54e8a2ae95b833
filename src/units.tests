test "a number is rounded to the nearest, and an exact half goes up, also below zero" {
  (text, expected) = each<(Str, TenThousandths)>(
    ("2.7777777777777777", 2.7778),
    ("+9.99995", 10),
    ("-1.00005", -1),
    ("-1.00005000", -1),
    ("-1.000051", -1.0001),
    ("-.00005", 0),
    ("5E-5", 0.0001),
    ("3.552713678800501e-15", 0),
    ("-9e-999", 0),
    ("2.1111111e+01", 21.1111),
  )
  expect read_rounded(text) == expected
}

test "the last of a million digits can decide which way a number is rounded" {
  (zeros, nines) = ("0".repeat(1_000_000), "9".repeat(1_000_000))
  expect read_rounded("-1.00005{zeros}") == -1 and read_rounded("-1.00005{zeros}1") == -1.0001
  expect read_rounded("1.00004{nines}") == 1 and read_rounded("{zeros}1.00005") == 1.0001
}

test "what isn't a number, or is too large to hold, isn't rounded into one" {
  expect read_rounded(each("", "-", ".", "e-9", "1.00001x", "1.00001.5", "--1.00001")) is none
  expect read_rounded(each("-+1.00001", "1.00001e", "1.00001e--1", "1e-1000", "1.0000é")) is none
  expect read_rounded(each("1.00001e999", "922337203685477.58075", "9".repeat(30))) is none
}

test "no text makes the rounding panic" (text: Text) { _ = read_rounded(text) }
