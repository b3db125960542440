// Species to start from. Their limits are plausible, but they aren't from any one standard, and the
// page says so.
import ./species { Limits, Species }

pub const salmon = Species {
  name: "Atlantic salmon",
  shape: :sleek,
  season: [:may, :june, :july, :october, :november, :december],
  limits: Limits {
    max_drop: 300,
    max_speed: 2.5,
    max_churn: 200,
    max_run: 12,
    min_opening_width: 0.3,
    min_water_over_sill: 0.4,
    min_pool_depth: 0.8,
    min_pool_length: 2.7,
    keeps_to_bed: false,
  },
}

pub const trout = Species {
  name: "Brown trout",
  shape: :sleek,
  season: [:january, :september, :october, :november, :december],
  limits: Limits {
    max_drop: 250,
    max_speed: 2.2,
    max_churn: 180,
    max_run: 10,
    min_opening_width: 0.2,
    min_water_over_sill: 0.2,
    min_pool_depth: 0.5,
    min_pool_length: 1.8,
    keeps_to_bed: false,
  },
}

pub const grayling = Species {
  name: "Grayling",
  shape: :sleek,
  season: [:march, :april, :may],
  limits: Limits {
    max_drop: 200,
    max_speed: 1.9,
    max_churn: 150,
    max_run: 8,
    min_opening_width: 0.2,
    min_water_over_sill: 0.25,
    min_pool_depth: 0.6,
    min_pool_length: 1.8,
    keeps_to_bed: false,
  },
}

pub const barbel = Species {
  name: "Barbel",
  shape: :squat,
  season: [:may, :june, :july],
  limits: Limits {
    max_drop: 200,
    max_speed: 1.9,
    max_churn: 150,
    max_run: 8,
    min_opening_width: 0.3,
    min_water_over_sill: 0.3,
    min_pool_depth: 0.7,
    min_pool_length: 2.2,
    keeps_to_bed: true,
  },
}

pub const roach = Species {
  name: "Roach",
  shape: :deep,
  season: [:april, :may, :june],
  limits: Limits {
    max_drop: 150,
    max_speed: 1.6,
    max_churn: 100,
    max_run: 7,
    min_opening_width: 0.15,
    min_water_over_sill: 0.2,
    min_pool_depth: 0.6,
    min_pool_length: 1.4,
    keeps_to_bed: false,
  },
}

pub const shad = Species {
  name: "Twaite shad",
  shape: :deep,
  season: [:april, :may, :june],
  limits: Limits {
    max_drop: 220,
    max_speed: 2.0,
    max_churn: 150,
    max_run: 10,
    min_opening_width: 0.45,
    min_water_over_sill: 0.5,
    min_pool_depth: 1.0,
    min_pool_length: 3.0,
    keeps_to_bed: false,
  },
}

pub const lamprey = Species {
  name: "River lamprey",
  shape: :long,
  season: [:january, :february, :march, :october, :november, :december],
  limits: Limits {
    max_drop: 160,
    max_speed: 1.7,
    max_churn: 120,
    max_run: 8,
    min_opening_width: 0.15,
    min_water_over_sill: 0.15,
    min_pool_depth: 0.5,
    min_pool_length: 1.4,
    keeps_to_bed: true,
  },
}

pub const eel = Species {
  name: "European eel",
  shape: :long,
  season: [:may, :june, :july, :august, :september],
  limits: Limits {
    max_drop: 130,
    max_speed: 1.5,
    max_churn: 90,
    max_run: 6,
    min_opening_width: 0.1,
    min_water_over_sill: 0.1,
    min_pool_depth: 0.4,
    min_pool_length: 1.2,
    keeps_to_bed: true,
  },
}

pub const bullhead = Species {
  name: "Bullhead",
  shape: :squat,
  season: [:march, :april],
  limits: Limits {
    max_drop: 120,
    max_speed: 1.4,
    max_churn: 80,
    max_run: 5,
    min_opening_width: 0.1,
    min_water_over_sill: 0.1,
    min_pool_depth: 0.4,
    min_pool_length: 1.0,
    keeps_to_bed: true,
  },
}

pub const all: List<Species> = [
  salmon,
  trout,
  grayling,
  barbel,
  roach,
  shad,
  lamprey,
  eel,
  bullhead,
]
