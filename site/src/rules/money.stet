// Sums of money, and how they're read from what people type.
import unicode

pub const max_amount = 999_999_999

pub type Amount = Int where 1 <= it <= max_amount

pub table AmountProblem | advice: Str {
  missing               | "An amount is needed."
  not_a_number          | "An amount can have only digits and commas, after any $, £ or €."
  fraction              | "An amount has to be whole, so a point can only come in a final “.00”."
  misplaced_comma       | "Commas can only mark the thousands, as in 12,500."
  out_of_range          | "An amount has to be from 1 to 999,999,999."
}

// Other countries write 1.500 for fifteen hundred, and 12,50 for twelve and a half. Those are
// refused, since a guess could be wrong by a factor of a thousand.
pub fn read_amount(typed: Str) -> Amount {
  text = unicode.trim(typed)
  if text.is_empty() { fail AmountProblem.missing }
  number = text.strip_prefix("$") else text.strip_prefix("£") else text.strip_prefix("€") else text
  whole = number.strip_suffix(".00") else number
  if whole.is_empty() or not whole.bytes.all(byte => byte is '0'..='9' | ',' | '.') {
    fail AmountProblem.not_a_number
  }

  if whole.has('.') { fail AmountProblem.fraction }
  if whole.has(',') and not marks_thousands(whole) { fail AmountProblem.misplaced_comma }
  value = whole.replace(",", "").to_int() else fail AmountProblem.out_of_range
  Amount.of(value) else fail AmountProblem.out_of_range
}

fn marks_thousands(number: Str) -> Bool {
  groups = number.split(',').list()
  1 <= groups[0].size <= 3 and not number.starts_with("0") and groups[1..].all(it => it.size == 3)
}

// Says what's wrong with an amount that was typed, if anything is.
pub fn problem_with(typed: Str) -> AmountProblem? {
  _ = read_amount(typed) catch problem { return problem }
  none
}

pub fn amount_in(typed: Str) -> Amount? {
  read_amount(typed) catch _ { return none }
}
