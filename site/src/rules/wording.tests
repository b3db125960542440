test remedy {
  :backflow, false              => "Check this month's river levels."
  :no_wall(0.5, 0.8), false     => "Try narrower slots or wider pools."
  :little_water(0.1, 0.2), true => "Try deeper pools."
  :narrow(0.1, 0.2), false      => "Try wider openings."
  :off_the_bed, false           => "Try slots."
  :perched(0.1, 0.2), false     => "Try deeper pools, or make this the design month."
  :high(300, 200), true         => "Try more pools."
  :fast(3, 2), false            => "Try more pools, or make this the design month."
  :tiring(3, 2), false          => "Try a resting bend before this opening."
  :shallow(0.1, 0.2), false     => "Try deeper pools, or make this the design month."
  :short(1, 2), false           => "Try longer pools."
  :rough(300, 200), false       => "Try longer or wider pools, or narrower openings."
}
