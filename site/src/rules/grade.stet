// How hard a street is, by its par.

// `least` and `most` bound the par of a street that's dealt.
pub table Grade | title: Str | least: Int | most: Int {
  drizzle       | "Drizzle"  | 3          | 4
  shower        | "Shower"   | 5          | 6
  downpour      | "Downpour" | 7          | 9
}

pub fn of_par(moves: Int) -> Grade {
  claim (result is :drizzle) == (moves < 5) and (result is :downpour) == (moves > 6)

  // So a street is called by the grade that it was dealt as.
  claim every grade: Grade {
    if grade.least <= moves <= grade.most { result == grade }
  }

  Grade.all.first_where(grade => moves <= grade.most) else :downpour
}

expect [1, 4, 5, 6, 7, 11].map(of_par)
  == [:drizzle, :drizzle, :shower, :shower, :downpour, :downpour]
