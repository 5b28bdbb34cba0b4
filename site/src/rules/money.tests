test "an amount reads back, in each way that it may be written" (amount: Amount) {
  for sign in ["", "$", "£", "€"] {
    for digits in ["{amount}", amount.with_commas()] {
      for ending in ["", ".00"] { expect read_amount(" {sign}{digits}{ending} ") == amount }
    }
  }
}

test problem_with {
  "1"                       => none
  "999,999,999.00"          => none
  " "                       => :missing
  "0"                       => :out_of_range
  "$0.00"                   => :out_of_range
  "1,000,000,000"           => :out_of_range
  "99999999999999999999999" => :out_of_range
  "1.500"                   => :fraction
  "12.50"                   => :fraction
  "12.0"                    => :fraction
  "12.000"                  => :fraction
  "12."                     => :fraction
  "1.00.00"                 => :fraction
  "12,50"                   => :misplaced_comma
  "1,00,000"                => :misplaced_comma
  "1000,000"                => :misplaced_comma
  "0,500"                   => :misplaced_comma
  ",500"                    => :misplaced_comma
  "500,"                    => :misplaced_comma
  "$"                       => :not_a_number
  ".00"                     => :not_a_number
  "-5"                      => :not_a_number
  "+5"                      => :not_a_number
  "$£5"                     => :not_a_number
  "¥500"                    => :not_a_number
  "500€"                    => :not_a_number
  "5 000"                   => :not_a_number
  "5k"                      => :not_a_number
  "1e3"                     => :not_a_number
  "1_000"                   => :not_a_number
}
