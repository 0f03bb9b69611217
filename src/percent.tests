expect Percent.read("2.5%") == Percent { parts: 2_500_000 }
expect Percent.read("0.000001%") == Percent { parts: 1 }
expect "{Percent { parts: 10_000_000 }}" == "10%"
expect Percent { parts: 25_000_000 }.complement().fraction() == 0.75

test "anything but a percentage between 0 and 100 is refused" {
  expect Percent.read(each("", "%", "0.5", "0%", "100%", "-1%", "2.0000001%", "two%", "2%%"))
    is none
}

test "a percentage reads back as it's printed" (percent: Percent) {
  expect Percent.read("{percent}") == percent
}
