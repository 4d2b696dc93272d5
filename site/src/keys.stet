// The keyboard shortcuts, for whoever is presenting.
import widgets/shortcuts { Command }
import ./replay { Skip }
import ./spotlight

pub type Action = play | back | forward | next_tile | previous_tile | watch | close_story

pub const commands: List<Command<Action>> = [
  Command { id: Action.play, label: "Play or pause", keys: "k" },
  Command { id: Action.back, label: Skip.back.label, keys: "j" },
  Command { id: Action.forward, label: Skip.forward.label, keys: "l" },
  Command { id: Action.next_tile, label: "Next doubtful tile", keys: "n" },
  Command { id: Action.previous_tile, label: "Previous doubtful tile", keys: "p" },
  Command { id: Action.watch, label: "Watch it happen", keys: "w" },
  Command { id: Action.close_story, label: "Close the story", keys: "escape" },
]

pub fn perform(chosen: Action) {
  match chosen {
    :play => replay.play_or_pause()
    :back => replay.skip_by(Skip.back.seconds)
    :forward => replay.skip_by(Skip.forward.seconds)
    :next_tile => spotlight.select_neighbor(1)
    :previous_tile => spotlight.select_neighbor(-1)
    :watch => spotlight.watch()
    :close_story => replay.clear_selection()
  }
}
