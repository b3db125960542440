import ./samples { sample_river, set_water }

test remedy {
  :backflow, :slot, false                => "Check this month's river levels."
  :no_wall(0.5, 0.8), :slot, false       => "Try narrower slots or wider pools."
  :little_water(0.1, 0.2), :slot, true   => "Try deeper pools."
  :little_water(0.1, 0.2), :notch, false => "Try lowering the sill, or deeper pools, or make this the design month."
  :narrow(0.1, 0.2), :slot, false        => "Try wider openings."
  :off_the_bed, :notch, false            => "Try slots."
  :perched(0.1, 0.2), :slot, false       => "Try deeper pools, or make this the design month."
  :high(300, 200), :slot, true           => "Try more pools."
  :fast(3, 2), :slot, false              => "Try more pools, or make this the design month."
  :tiring(3, 2), :slot, false            => "Try a resting bend before this opening."
  :shallow(0.1, 0.2), :notch, false      => "Try deeper pools, or make this the design month."
  :short(1, 2), :slot, false             => "Try longer pools."
  :rough(300, 200), :slot, false         => "Try longer or wider pools, or narrower openings."
}

test "a level on the wrong side of the usual one is warned of, by its month, water and side" {
  var site = sample_river()
  set_water(edit site, :january, :low, 11, 10)
  set_water(edit site, :january, :high, 11, 10)
  set_water(edit site, :february, :low, 10.99, 9.99)
  set_water(edit site, :february, :high, 11.01, 10.01)
  expect level_warnings(site).is_empty()

  set_water(edit site, :march, :low, 11.01, 9)
  site.set(:march, :high, :downstream, 9.99)
  set_water(edit site, :december, :high, 10.5, 9.5)
  expect level_warnings(site) == [
    "March's low water is above its usual water on the upstream side, and is judged as it was entered.",
    "March's high water is below its usual water on the downstream side, and is judged as it was entered.",
    "December's high water is below its usual water on both sides, and is judged as it was entered.",
  ]
}

test "every water that runs backward is named, even if one of its levels is blank" {
  var site = sample_river()
  site.set(:january, :high, :downstream, 11)
  expect backflow_warning(site) is none

  set_water(edit site, :february, :usual, 11, 11.5)
  site.set(:march, :low, :upstream, 9.99)
  site.set(:march, :high, :downstream, 11.01)
  expect backflow_warning(site)
    == "The river is higher downstream in February at usual water, March at low water, March at high water, so no fish passes then."
}
