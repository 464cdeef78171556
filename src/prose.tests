import ./helpers { squares }

expect listed(squares("A1 B2 C3")) == "A1, B2 and C3"
