test "rows keep their line numbers, without the heading or the blanks" {
  expect tree_rows("Order\tFamily\r\n\r\n Carnivora , Felidae,,\nRodentia\t\tMus") == [
    Row { number: 3, cells: ["Carnivora", "Felidae"] },
    Row { number: 4, cells: ["Rodentia", "", "Mus"] },
  ]
}

expect tree_rows(" \n,,\n").is_empty()
expect tree_rows("Order\nORDER, Family\nTaxon\nOrder").map(row => row.number) == [3, 4]
