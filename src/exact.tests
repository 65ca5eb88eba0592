test "a fraction is rounded to the nearest hundredth, with halves going up" {
  expect nearest_hundredths(nat(1), nat(3)) == 33 and nearest_hundredths(nat(2), nat(3)) == 67
  expect nearest_hundredths(nat(1), nat(201)) == 0 and nearest_hundredths(nat(1), nat(200)) == 1
  expect nearest_hundredths(nat(0), nat(7)) == 0 and nearest_hundredths(nat(15), nat(2)) == 750
}
