import ./fold
import ./parse
import ./prune
import ./tracks

fn main() {
  _ = fold.fold(prune.prune(parse.parse("")).frame)
  _ = tracks.pack([])
}
