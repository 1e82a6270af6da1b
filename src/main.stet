import ./fold
import ./parse
import ./prune

fn main() { _ = fold.fold(prune.prune(parse.parse("")).frame) }
