test remedy {
  :backflow, :slot, false                => "Check this month's river levels."
  :no_wall(0.5, 0.8), :slot, false       => "Try narrower slots or wider pools."
  :little_water(0.1, 0.2), :slot, true   => "Try deeper pools."
  :little_water(0.1, 0.2), :notch, false => "Try lowering the sill, or deeper pools, or make this the design month."
  :narrow(0.1, 0.2), :slot, false        => "Try wider openings."
  :off_the_bed, :notch, false            => "Try slots."
  :perched(0.1, 0.2), :slot, false       => "Try deeper pools, or make this the design month."
  :high(300, 200), :slot, true           => "Try more pools."
  :fast(3, 2), :slot, false              => "Try more pools, or make this the design month."
  :tiring(3, 2), :slot, false            => "Try a resting bend before this opening."
  :shallow(0.1, 0.2), :notch, false      => "Try deeper pools, or make this the design month."
  :short(1, 2), :slot, false             => "Try longer pools."
  :rough(300, 200), :slot, false         => "Try longer or wider pools, or narrower openings."
}
