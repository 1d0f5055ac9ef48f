import ./timeline

fn main() {}
