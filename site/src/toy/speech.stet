// What the booster is saying. remarks.stet has the words.
import ../remarks { Remark }
import ./clock

var last_remark: Remark? = none

pub live remark: Text? = match @last_remark {
  some(last) if last.is_fresh(clock.unhurried_seconds) => last.text
  else => none
}

internal fn say(text: Str) {
  @last_remark = Remark { text, made_at: clock.unhurried_seconds }
}
