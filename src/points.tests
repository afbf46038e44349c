import vectors { vec3 }

test "points as a person or a spreadsheet writes them" {
  expect parse("\u{feff}# core\r\n1 2\t3  # base\r\n\r\n-4.5, 5e1, 6") == [
    Point { place: vec3(1.0, 2.0, 3.0), line: 2 },
    Point { place: vec3(-4.5, 50.0, 6.0), line: 4 },
  ]
}

test "a line that isn't three numbers is refused" {
  expect parse(
    "1 2 3\n\n" + each("1 2", "1 2 3 4", "x y z", "1 2 nan", "1,5 2,5 3,5")
  ) fails BadLine { number: 3 }
}
