// The lemma that carries the cautions over to the list of moves.
part of moves

// The unmarked moves take an example to its destination, unless its own move is marked.
proof fn unmarked_moves_place(survey: Survey, moves: [Move], at: Int) {
  require 0 <= at < survey.examples.size
  require every move in moves {
    any other in 0..survey.examples.size { is_move_of(survey, move, other) }
  }

  require survey.proposal.destinations[at] == survey.examples[at].split
    or any move in moves { move.path == survey.examples[at].path }
  claim if has_one_file_per_path(survey) {
    spec split = if survey.cautions[at] is none {
      survey.proposal.destinations[at]
    } else {
      survey.examples[at].split
    }

    split_after_unmarked(survey, moves, survey.examples[at]) == survey.splits.get(split)
  }

  prove every other, example in survey.examples {
    if example.file == survey.examples[at].file { groups.are_connected(survey.examples, at, other) }
  }
}
