// The rectangle that the canvas shows, in the globe's own units. It has room below for the stand.
pub const left = -1.12
pub const top = 1.12
pub const width = 2.24
pub const height = 2.62
