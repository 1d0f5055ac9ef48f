import ./calendar
import ./sweep

fn main() {}
