import ./records
import ./service

fn main() {}
