import ./spans

fn main() {}
