// Write the tool here. `stet doc first tool` has the guide.

import ./box_table

fn main() {}
