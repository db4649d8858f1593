// Makes the round that `send` tells, from the paths that it's given.
import io
import ./kept_story { KeptStory }

// The stories of an evening. Each turn is a position in `stories`.
pub unique data Round { stories: List<KeptStory>, turns: List<Size> }

// Fails unless every story can be opened. A pipe can only be read once, so paths that lead to the
// same pipe or file share one story. With no paths, the round is standard input.
pub fn open_round(paths: [Path]) -> Round {
  claim if succeeds { result.turns.size == max(paths.size, 1) }

  if paths.is_empty() { return Round { stories: [KeptStory.open(none)], turns: [0] } }

  // These come first, since a pipe may take a long time, and a removed file's inode can be reused.
  identities = paths.map(path => identity_of(path))
  var round = Round { stories: [], turns: [] }, positions = Map<Identity, Size>()
  for i, identity in identities {
    new = round.stories.size
    position = if identity is some(known) { positions.get_or_insert(known, new) } else { new }
    if position == new { round.stories.push(KeptStory.open(paths[i])) }
    round.turns.push(position)
  }

  round
}

data Identity { device: Int, inode: Int }

// This doesn't open the path, which would let a named pipe's next writer in. If the path can't be
// looked at, opening it will say why.
fn identity_of(path: Path) -> Identity? {
  stat = try (io.stat(path) catch _ { none })
  Identity { device: stat.device, inode: stat.inode }
}
