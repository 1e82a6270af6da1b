import ./parse
import ./prune

fn main() { _ = prune.prune(parse.parse("")) }
