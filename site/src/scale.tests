// The drawn loops and stitches agree to within 1% of the thread that's used, plus 6 mm. A claim on
// Scene makes their two figures equal, so each drawing is measured against its own figure here, and
// gets a share of that bound. Moments are whole millimetres, so all of them can be tried.
import ./knitting { Row }
import ./lettering { Lettering, hand }
import ./measuring { length_of, loops_match, loops_rate, stitches_match }
import ./samples { every_pattern, every_unpicking }
import ./speech { draft, spoken }
import ./trousers { Trousers, drainpipes, fewest_rows, flares, most_rows }

fn thread_in_row(pattern: Trousers, number: Int, lost: Int) -> F64 {
  2.0 * length_of(Row(pattern, number, lost).loops())
}

fn expect_row_to_lose(pattern: Trousers, number: Int, amounts: [Int]) {
  whole = thread_in_row(pattern, number, 0)
  for lost in amounts {
    measured = whole - thread_in_row(pattern, number, lost)
    expect loops_match(measured, lost)
  }
}

fn expect_loops_to_match_throughout(pattern: Trousers) {
  for number, length in pattern.rows() {
    expect_row_to_lose(pattern, number, List.filled_by(length + 1, lost => lost))
  }
}

test "the stitches measure what's laid, at every millimetre of every speech" {
  set_time_limit(120s)
  words = draft(each(0..=speech.most_ramble))

  // Each word is measured once for each amount of thread that it can hold.
  measured = words.map(word => {
    List.filled_by(word.lettering.length() + 1, laid => length_of(word.lettering.path_to(laid)))
  })

  for unpicked in every_unpicking() {
    var laid_before = 0, measured_before = 0.0
    for word in spoken(words, unpicked) {
      for laid, length in measured[word.number] {
        expect stitches_match(measured_before + length, laid_before + laid)
      }

      laid_before += word.lettering.length()
      measured_before += measured[word.number][word.lettering.length()]
    }
  }
}

// A guest's paragraph may repeat one letter, so that the rounding never averages out.
test "each letter of his hand measures what it costs, to within 4%" {
  count = each(1..=20)
  for letter in hand.chars {
    word = Lettering("{letter}".repeat(count))
    expect (length_of(word.path()) / F64(word.length()) - 1.0).abs() < 0.04
  }
}

test "in every pair of trousers, each row's loops measure what it holds, and all of them go" {
  set_time_limit(120s)
  for pattern in every_pattern() {
    for number, length in pattern.rows() {
      expect (thread_in_row(pattern, number, 0) - F64(length)).abs() <= loops_rate * F64(length)
      expect Row(pattern, number, length).loops() == ""

      // Half way along, the loose end crosses from one leg to the other.
      half = length / 2
      expect_row_to_lose(pattern, number, [1, half - 1, half, half + 1, length - 1])
    }
  }
}

// slow/every_pair.sh does the same for all the other pairs.
test "the loops lose what's pulled, at every millimetre of the smallest, opening and largest pairs" {
  set_time_limit(120s)
  (flare, row_count) = each((drainpipes, fewest_rows), (2, 32), (flares, most_rows))
  expect_loops_to_match_throughout(Trousers { flare, row_count })
}
