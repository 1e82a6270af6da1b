import ./parse

fn main() { _ = parse.parse("") }
