// The number of periods in a season, such as 7 for daily figures with a weekly pattern.
pub type Season = Int where it >= 1
