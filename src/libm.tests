// These tests call the real C library, in its sandbox.

test "each operation reaches its own function" {
  expect Libm.hypot(3.0, -4.0) == 5.0
  expect Libm.sqrt(6.25) == 2.5
  expect Libm.log10(1000.0) == 3.0
}
