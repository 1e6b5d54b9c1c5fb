// The latest pour, and how much of it has been shown.
import ../rules/casting { Casting }

pub type Phase = engraving | flowing | set | lifted

const ticks_per_second = 14.0

// Once nothing moves, there's only the cooling to watch.
const ticks_per_second_when_still = 45.0

pub var phase = Phase.engraving
pub var latest: Frozen<Casting>? = none
pub var time = 0.0

pub live tick = @time.floor().to_int_clamped()
pub live has_ended = @latest is some(cast) and @tick == cast.last_tick()
pub live can_warm = @phase is :flowing | :set and @latest is some(cast) and cast.can_warm(@tick)

pub fn start(take cast: Casting) {
  @latest = Frozen.of(cast)
  @time = 0.0
  @phase = :flowing
}

// The warmed pour takes the old one's place, and plays on from the tick that's shown.
pub fn warm() {
  if @can_warm and @latest is some(cast) {
    @latest = Frozen.of(Casting(cast.die, cast.blob, warmed_at: @tick))
    @phase = :flowing
  }
}

task play {
  run while @phase == :flowing
  restart on @latest?.warmed_at

  cast = @latest else return
  var last_frame = await Window.next_frame()
  while @tick < cast.last_tick() {
    now = await Window.next_frame()

    // A hidden tab gets no frames, so a long gap counts as a short one.
    seconds = min(now - last_frame, 250.0) / 1000.0
    last_frame = now
    rate = if @tick > cast.stills_at() { ticks_per_second_when_still } else { ticks_per_second }
    @time = min(@time + rate * seconds, F64(cast.last_tick()))
  }

  @phase = :set
}

// Stops the playback, and shows this tick.
pub fn show_tick(chosen: Int) {
  cast = @latest else return
  @time = F64(chosen.clamp(0, cast.last_tick()))
  @phase = :set
}

pub fn skip_to_end() { show_tick(Int.max_value()) }

pub fn lift() {
  skip_to_end()
  @phase = :lifted
}

pub fn recut() { @phase = :engraving }

pub fn forget() {
  @phase = :engraving
  @latest = none
}
