// Keeps a painter up to date with a replay's world.
import ../grid { Index }
import ../replay { Replay }
import ./painter { Painter }

pub type Easel { pub readonly painter: Painter, jumps_seen: Int }

pub fn Easel.new(replay: Replay) -> Easel {
  Easel { painter: Painter(replay.world), jumps_seen: replay.jumps }
}

// After a jump any cell may differ, and `changed` doesn't list those, so the painter starts afresh.
pub fn Easel.catch_up(edit self, replay: Replay, changed: [Index]) {
  if replay.jumps == @jumps_seen {
    @painter.catch_up(replay.world, changed)
  } else {
    self = Easel(replay)
  }
}
