// How a count out of a total is shown.

// It's rounded to the nearest whole number, but only all is 100% and only none is 0%.
pub fn percent(count: Int, total: Int) -> Text {
  if total == 0 { return "—" }
  nearest = (count * 200 + total) / (total * 2)
  "{if 0 < count < total { nearest.clamp(1, 99) } else { nearest }}%"
}

// A rate from fewer attempts than this may well be chance.
pub const enough_attempts = 5

pub view Bar(count: Int, total: Int, ...span) {
  <span aria-hidden="true" ... class="rate-bar">
    if total > 0 { <span style.width="{count * 100 / total}%"></span> }
  </span>
}

expect [percent(0, 0), percent(0, 4), percent(2, 3), percent(4, 4)] == ["—", "0%", "67%", "100%"]
expect [percent(1, 900), percent(899, 900)] == ["1%", "99%"]
