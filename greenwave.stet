// Tunes the green times and offsets of the signals along a road, by trying plans in the caller's
// simulator.
