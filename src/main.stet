import ./parse
import ./plan

fn main() { _ = plan.make(parse.parse(""), true) }
