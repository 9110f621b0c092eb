// What reading a site and reading a saved file have in common.

// Why a site or a file is refused, in the words that the user sees.
pub data BadInput { message: Text }

// Says what's wrong with a line. The reader that catches it adds the line's number.
pub data BadLine { message: Text }

// Refuses a number that's missing or out of range, with `refusal` followed by the range.
pub fn in_range(number: Int?, low: Int, high: Int, refusal: Str) -> Int {
  claim if succeeds { low <= result <= high }

  if number is some(given) and low <= given <= high { return given }
  fail BadLine { message: "{refusal} from {low} to {high}" }
}
