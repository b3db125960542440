// Months as a pasted table names them.
import unicode
import ./river { Month }

// A month is named in full or by its first three or more letters, in any case.
fn names(text: Str, month: Month) -> Bool {
  word = unicode.trim(text).lower_ascii()
  word.size >= 3 and month.name.starts_with(word)
}

// `texts` lie over the table's months from row `top` down, and any past December lie over none.
pub fn first_misnamed(texts: [Text], top: Size) -> Month? {
  // No wrong name is missed, and none comes before the one that's given.
  claim every i, text in texts {
    every month: Month {
      if Int(month) == top + i and not names(text, month) {
        result is some(first) and Int(first) <= Int(month)
      }
    }
  }

  // A month that's rightly named is never given.
  claim if result is some(month) {
    top <= Int(month) < top + texts.size and not names(texts[Int(month) - top], month)
  }

  Month.all.first_where(
    month => top <= Int(month) < top + texts.size and not names(texts[Int(month) - top], month)
  )
}
