import ./sweep

fn main() {}
