// The lemma that carries the cautions over to the list of moves.
part of survey

// The unmarked moves take an example to its destination, unless its own move is marked.
proof fn Survey.unmarked_moves_place(self, moves: [Move], at: Int) {
  require 0 <= at < @examples.size
  require every move in moves {
    any other in 0..@examples.size { @is_move_of(move, other) }
  }

  require @proposal.destinations[at] == @examples[at].split
    or any move in moves { move.path == @examples[at].path }
  claim if @has_one_file_per_path() {
    spec split = if @cautions[at] is none {
      @proposal.destinations[at]
    } else {
      @examples[at].split
    }

    @split_after_unmarked(moves, @examples[at]) == @splits.get(split)
  }

  prove every other, example in @examples {
    if example.file == @examples[at].file { groups.are_connected(@examples, at, other) }
  }
}
