// Checks every build in the background, whenever the library changes.
import ../rules/audit { Audit }
import ../rules/options
import ./model
import ./source

const pause_in_typing = 400ms
const builds_at_a_time = 24

// The last audit that ran to its end. It's out of date while `is_busy` is true.
pub var latest = Audit {}
pub var is_busy = true

task check_all_builds {
  restart on source.current

  @is_busy = true
  await sleep(pause_in_typing)
  var fresh = Audit {}
  for at, build in options.all_builds() {
    fresh.check(build, model.parsed, source.current)

    // This lets the browser handle keys and clicks.
    if at % builds_at_a_time == 0 { await sleep(1ms) }
  }

  @latest = fresh
  @is_busy = false
}
