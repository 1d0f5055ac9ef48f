import ./records

fn main() {}
