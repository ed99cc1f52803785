// The proposal as a list of moves, and what's proved about carrying them out.
part lemmas/moves

import json { Json }
import ./cautions { Caution }
import ./examples { Example }
import ./groups
import ./survey { Survey }

pub data Move is Json { path: Text, from: Text, to: Text, caution: Caution? }

// The name of the split that an example is in, once the user has carried out `moves`.
spec fn split_after(survey: Survey, moves: [Move], example: Example) -> Text? {
  if moves.first_where(move => move.path == example.path) is some(move) { return move.to }
  survey.splits.get(example.split)
}

// The same, if the user leaves out the marked moves.
spec fn split_after_unmarked(survey: Survey, moves: [Move], example: Example) -> Text? {
  if moves.first_where(move => move.path == example.path) is some(move) and move.caution is none {
    return move.to
  }

  survey.splits.get(example.split)
}

// Moves name examples by their paths, so they'd be ambiguous without this.
spec fn has_one_file_per_path(survey: Survey) -> Bool {
  every a in survey.examples {
    every b in survey.examples {
      if a.path == b.path { a.file == b.file }
    }
  }
}

spec fn is_move_of(survey: Survey, move: Move, at: Int) -> Bool {
  0 <= at < survey.examples.size
    and at < survey.proposal.destinations.size
    and move.path == survey.examples[at].path
    and survey.splits.get(survey.examples[at].split) == move.from
    and survey.splits.get(survey.proposal.destinations[at]) == move.to
    and survey.proposal.destinations[at] != survey.examples[at].split
    and survey.cautions.get(at) is some(caution)
    and move.caution == caution
}

pub fn list(survey: Survey) -> List<Move> {
  claim every move in result {
    any at in 0..survey.examples.size {
      is_move_of(survey, move, at) and not survey.examples[at].is_pinned
    }
  }

  claim if has_one_file_per_path(survey) {
    every at, example in survey.examples {
      split_after(survey, result, example) == survey.splits.get(survey.proposal.destinations[at])
    }
  }

  // Carried out as they're given, the moves never divide a group.
  claim if has_one_file_per_path(survey) {
    every a, first in survey.examples {
      every b, second in survey.examples {
        if groups.are_connected(survey.examples, a, b) {
          split_after(survey, result, first) == split_after(survey, result, second)
        }
      }
    }
  }

  // Making just the unmarked ones parts no connected examples that share a split today.
  claim if has_one_file_per_path(survey) {
    every a, first in survey.examples {
      every b, second in survey.examples {
        if groups.are_connected(survey.examples, a, b) and first.split == second.split {
          split_after_unmarked(survey, result, first)
            == split_after_unmarked(survey, result, second)
        }
      }
    }
  }

  // No move takes a pinned example from its split.
  claim if has_one_file_per_path(survey) {
    every example in survey.examples {
      if example.is_pinned {
        split_after(survey, result, example) == survey.splits.get(example.split)
      }
    }
  }

  var moves = List<Move>()
  for at, example in survey.examples {
    invariant every move in moves {
      any done in 0..at {
        is_move_of(survey, move, done) and not survey.examples[done].is_pinned
      }
    }

    invariant every done in 0..at {
      survey.proposal.destinations[done] == survey.examples[done].split
        or any move in moves { move.path == survey.examples[done].path }
    }

    to = survey.proposal.destinations[at]
    if to != example.split {
      moves.push(Move {
        path: example.path,
        from: survey.splits[example.split],
        to: survey.splits[to],
        caution: survey.cautions[at],
      })
    }
  }

  prove every at, example in survey.examples {
    if has_one_file_per_path(survey) {
      spec split = if survey.cautions[at] is none {
        survey.proposal.destinations[at]
      } else {
        example.split
      }

      split_after_unmarked(survey, moves, example) == survey.splits.get(split)
    }
  } by {
    unmarked_moves_place(survey, moves, at)
  }

  moves
}
