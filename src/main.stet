// Write the tool here. `stet doc first tool` has the guide.

import ./keys

fn main() {}
