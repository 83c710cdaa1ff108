// How a wheel that has shaken loose falls to the bench.

// A loose wheel takes this long to fall to the bench.
pub const fall_ms = 900
