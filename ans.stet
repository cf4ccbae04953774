// Packs symbols of any type into bytes, by the range variant of asymmetric numeral systems (rANS).

pub module
