// The page keeps only a game's placements, and replays them after every move. These are the proofs
// that nothing is lost on the way. None of this file is compiled.
import ./column { Column }
import ./era { Era }
import ./game {
  Game, Placement, are_laid_in, are_newest_first, mention, placements, played, replayed,
}
import ./oddity { History }
import ./square { Square, square_count }
import ./town { Town }

// A game is rebuilt exactly from its placements. A `Game` is any history that has the town's modern
// map and keeps within its trays, so this also says that every such history can be laid.
pub proof fn placements_rebuild_the_game(game: Game) {
  claim Game.replay(game.town, placements(game.history)) == game

  moves = placements(game.history)
  replay_lays_each_move(game, moves, moves.size)
  rebuilt = replayed(game.town, moves)
  prove every square in 0..square_count { rebuilt[square] == game.history[square] } by {
    prove every era: Era { rebuilt[square].laid(era) == game.history[square].laid(era) } by {
      prove mention(moves, game.history, era, square)
    }

    // Two columns with the same tiles laid in them are the same column.
    laid_tiles_decide(rebuilt[square], game.history[square], :beginning)
  }
}

// Whether a history has the game's tiles wherever the moves laid one, and nothing else.
spec fn has_just(history: [Column], moves: [Placement], game: Game) -> Bool {
  history.size == square_count and every square in 0..square_count {
    history[square].at(:today) == game.at(:today, square) and every era: Era {
      history[square].laid(era)
        == if moves.any(move => move.era == era and move.square == square) {
          game.history[square].laid(era)
        } else {
          none
        }
    }
  }
}

proof fn replay_lays_each_move(game: Game, moves: [Placement], count: Int) {
  require 0 <= count <= moves.size
  require are_laid_in(moves, game.history) and are_newest_first(moves)
  require every era: Era {
    every square in 0..square_count { mention(moves, game.history, era, square) }
  }

  claim has_just(replayed(game.town, moves[..count]), moves[..count], game)

  if count == 0 { return }
  replay_lays_each_move(game, moves, count - 1)
  (done, move) = (moves[..count - 1], moves[count - 1])
  history = replayed(game.town, done)
  prove replayed(game.town, moves[..count]) == played(game.town, history, move)
  prove every era: Era {
    if move.era.is_older_than(era) {
      history[move.square].laid(era) == game.history[move.square].laid(era)
    }
  } by {
    prove mention(moves, game.history, era, move.square)
  }

  prove every era: Era {
    if era.is_older_than(move.era) { history[move.square].laid(era) is none }
  }

  next_move_is_laid(game, history, move)
}

// The next of the game's tiles is accepted, since the tiles above it are in place and the tray
// still has it. Nothing else changes, since nothing has been laid beneath it.
proof fn next_move_is_laid(game: Game, history: [Column], move: Placement) {
  require history.size == square_count

  spec column = history[move.square]
  spec wanted = game.history[move.square]

  require wanted.laid(move.era) == move.tile and column.at(:today) == wanted.at(:today)
  require every era: Era {
    if move.era.is_older_than(era) { column.laid(era) == wanted.laid(era) }
  }

  require every era: Era {
    if era.is_older_than(move.era) { column.laid(era) is none }
  }

  require every square in 0..square_count {
    history[square].laid(move.era) is none
      or history[square].laid(move.era) == game.history[square].laid(move.era)
  }

  spec after = played(game.town, history, move)
  claim every square in 0..square_count {
    square == move.square or after[square] == history[square]
  }

  claim after[move.square].at(:today) == column.at(:today)
  claim every era: Era {
    after[move.square].laid(era) == if era == move.era { some(move.tile) } else { column.laid(era) }
  }

  newer = move.era.newer() else return
  laid_tiles_decide(column, wanted, newer)
  if column.at(move.era) == move.tile { return }
  prove history.count(other => other.laid(move.era) == move.tile)
    < game.history.count(other => other.laid(move.era) == move.tile)
  prove after[move.square] == column.with_tile(move.era, move.tile)
}

// Two columns that have had the same tiles laid, down to some era, are the same down to there.
proof fn laid_tiles_decide(a: Column, b: Column, oldest: Era) {
  require a.at(:today) == b.at(:today)
  require every era: Era { era.is_older_than(oldest) or a.laid(era) == b.laid(era) }
  claim every era: Era { era.is_older_than(oldest) or a.at(era) == b.at(era) }
  claim if oldest == :beginning { a == b }
}
