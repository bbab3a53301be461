import wrappoly { Polynomial, Width }

fn printed(width: Width, coefficients: [Int]) -> Text {
  "{Polynomial.from_signed(width, coefficients)}"
}

test printed {
  8, []           => "0"
  8, [1]          => "1"
  8, [0, 1]       => "x"
  8, [7, 1, 2]    => "2x^2 + x + 7"
  8, [0, 5, 0, 1] => "x^3 + 5x"
  8, [0, 0, -1]   => "127x^2 + 128x"
  64, [0, -1]     => "18446744073709551615x"
}
