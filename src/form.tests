test "forms multiply and take powers exactly" {
  root = Form.of_index(3).pow(Fraction(1, 2))
  product = root.times(Form.of_index(1).pow(Fraction(-2, 3)))
  expect product.exponents() == [(1, Fraction(-2, 3)), (3, Fraction(1, 2))]
  expect root.times(root) == Form.of_index(3)
  expect product.pow(Fraction(0)) == Form.pure()
  expect product.equation_with(product).is_empty()
}
