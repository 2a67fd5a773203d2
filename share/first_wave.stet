// A race's first wave is its own start, so it has this id and no row.
pub const first_wave_id = "first"
