// Works out x^3 - x in 32 bits, without the package. README.md shows this function.
pub fn cubic(x: u32) -> u32 { x *% x *% x -% x }
