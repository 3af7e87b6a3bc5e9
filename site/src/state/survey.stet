// Checks the open story's other sizes once its designer pauses. A worker does that, so that the
// next keystroke needn't wait for it.
import worker
import ../rules/checks { Check, Survey }
import ../rules/screens { Screen }
import ./editor

const pause = 250ms

var latest: Survey? = none

// These are none until the story has been checked as it is now.
pub live checks: List<Check<Screen>>? = @latest?.answer_for(editor.current)
pub live problem_count: Int? = @checks.map(all => all.sum(check => check.to_mend.size))

task keep_up {
  restart on editor.current

  if @latest is not none { await sleep(pause) }
  story = editor.current

  // A worker's script may not load, as when the network has gone.
  @latest = await worker.run(() => Survey.of(story)) else Survey.of(story)
}
