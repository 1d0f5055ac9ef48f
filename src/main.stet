import ./records
import ./repair

fn main() {}
