// Scenes start on Monday, March 1, 2027. A day past the 31st runs on into April.
pub fn march(day: Int) -> Date { plus(Date { year: 2027, month: 3, day: 1 }, day - 1) }

expect short(march(4)) == "Thu, Mar 4"
expect long(march(32)) == "Thursday, April 1"

expect stretches([]).is_empty()

expect stretches([march(2), march(4), march(31), march(32)])
  == [(march(2), march(2)), (march(4), march(4)), (march(31), march(32))]
