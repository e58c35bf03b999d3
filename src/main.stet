must be proved

// Write the tool here. `stet doc first tool` has the guide.

fn main() {}
