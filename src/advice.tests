test ordinal {
  1   => "1st"
  2   => "2nd"
  3   => "3rd"
  4   => "4th"
  10  => "10th"
  11  => "11th"
  12  => "12th"
  13  => "13th"
  21  => "21st"
  102 => "102nd"
  113 => "113th"
}
