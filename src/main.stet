import ./records
import ./repair
import ./totals

fn main() {}
