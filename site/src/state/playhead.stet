// Which tick is shown, and the playback that moves it on.
import ./document

const ticks_per_second = 2.5

var wanted_tick = 0

// An edit can shorten the experiment under the playhead.
pub live tick = min(@wanted_tick, document.run.end)

// The moment that's drawn, which glides after `tick`.
pub var time = 0.0
pub live nearest_tick = @time.round().to_int_clamped(0, document.run.end)

pub var is_playing = false

pub fn go_to(tick: Int) {
  @is_playing = false
  @wanted_tick = tick.clamp(0, document.run.end)
}

pub fn pause() { go_to(@tick) }

pub fn step(by: Int) { go_to(@tick + by) }

// Goes straight to the start, with no glide.
pub fn rewind() { (@wanted_tick, @time, @is_playing) = (0, 0.0, false) }

pub fn toggle_playing() {
  if not @is_playing and @tick == document.run.end { rewind() }
  @is_playing = not @is_playing
}

task glide {
  run while @is_playing or @time != F64(@tick)

  var last_frame = await Window.next_frame()
  loop {
    now = await Window.next_frame()

    // A hidden tab gets no frames, so a long gap counts as a short one.
    seconds = min(now - last_frame, 100.0) / 1000.0
    last_frame = now
    if @is_playing { play(seconds) } else { catch_up(seconds) }
  }
}

fn play(seconds: F64) {
  end = document.run.end
  @time = min(@time + seconds * ticks_per_second, F64(end))
  @wanted_tick = @time.ceil().to_int_clamped(0, end)
  if @time == F64(end) { @is_playing = false }
}

// The further behind the drawing is, the faster it goes, so that scrubbing never feels slow.
fn catch_up(seconds: F64) {
  gap = F64(@tick) - @time
  stride = seconds * max(5.0, gap.abs() * 9.0)
  is_there = gap.abs() <= stride or Window.matches_media("(prefers-reduced-motion: reduce)")
  @time = if is_there { F64(@tick) } else { @time + gap.clamp(-stride, stride) }
}
