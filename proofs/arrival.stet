// Shows that no year outside the search could be nearer than the best one inside it.

part of arrival

spec fn is_in_year(arrival: Arrival, year: Int) -> Bool {
  day = calendar.days_before_year(1970) + arrival.time / micros_per_day
  1970 <= year <= 9999
    and calendar.days_before_year(year) <= day < calendar.days_before_year(year + 1)
}

// Returns a year inside the search that has the day, on the same side as `far` if there is one.
spec fn rival(sent: Yearless, this_year: Int, far: Int) -> Int {
  opaque
  if sent.month != 2 or sent.day != 29 {
    return if far < this_year { this_year - 1 } else { this_year + 1 }
  }

  before = (this_year - 1) / 4 * 4
  after = (this_year + 4) / 4 * 4
  (near, other_side) = if far < this_year { (before, before + 4) } else { (after, after - 4) }
  if exists(near, 2, 29) { near } else { other_side }
}

proof fn far_year_loses(arrival: Arrival, sent: Yearless, this_year: Int, far: Int) {
  require is_in_year(arrival, this_year)
  require exists(far, sent.month, sent.day), (far - this_year).abs() > years_to_search

  spec near = rival(sent, this_year, far)
  claim exists(near, sent.month, sent.day) and (near - this_year).abs() <= years_to_search
  claim gap(arrival, sent, near) < gap(arrival, sent, far)
}

proof fn best_beats(arrival: Arrival, sent: Yearless, this_year: Int, best: Stamp?, other: Int) {
  require is_in_year(arrival, this_year)
  require every year in this_year - years_to_search..this_year + years_to_search + 1 {
    if exists(year, sent.month, sent.day) {
      best is some(chosen) and is_preferred(arrival, sent, chosen.date.year, year)
    }
  }

  claim if exists(other, sent.month, sent.day) {
    best is some(chosen) and is_preferred(arrival, sent, chosen.date.year, other)
  }

  if exists(other, sent.month, sent.day) and (other - this_year).abs() > years_to_search {
    far_year_loses(arrival, sent, this_year, other)
  }
}
