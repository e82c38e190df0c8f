# doubledouble
Numbers held as the sum of two floats, which gives about 31 decimal digits.
