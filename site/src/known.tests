// The figures of the two starts when they're left alone. A change to the water's rules moves them.
import ./tally { Tally }

pub const gallery_total = 1_517_410_651
pub const rock_total = 1_795_716_809

pub const gallery_in_21_000 = Tally {
  solid: 1_231_555_779,
  dissolved: 18_355_319,
  carried_out: 267_499_553,
  total: gallery_total,
}

pub const gallery_in_70_000 = Tally {
  solid: 928_676_678,
  dissolved: 6_820_288,
  carried_out: 581_913_685,
  total: gallery_total,
}

pub const rock_in_21_000 = Tally {
  solid: 1_599_767_027,
  dissolved: 27_689_975,
  carried_out: 168_259_807,
  total: rock_total,
}
