test "rows keep their line numbers, without the heading or the blanks" {
  expect rows("Order\tFamily\r\n\r\n Carnivora , Felidae,,\nRodentia\t\tMus", "order") == [
    Row { number: 3, cells: ["Carnivora", "Felidae"] },
    Row { number: 4, cells: ["Rodentia", "", "Mus"] },
  ]
}

expect rows(" \n,,\n", "order").is_empty()
expect quoted("x".repeat(61)) == "“{"x".repeat(60)}…”"
