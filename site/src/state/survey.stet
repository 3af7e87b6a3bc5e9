// Checks the open story's other sizes once its designer pauses. A worker does that, so that the
// next keystroke needn't wait for it.
import worker
import ../rules/checks { Survey }
import ../rules/verdict { Verdict }
import ./editor

const pause = 250ms

var latest: Survey? = none

// It has nothing on the other sizes until the story has been checked as it is now.
pub live verdict = Verdict {
  on_previews: editor.checks,
  on_others: @latest?.answer_for(editor.current),
}

task keep_up {
  restart on editor.current

  if @latest is not none { await sleep(pause) }
  story = editor.current

  // A worker's script may not load, as when the network has gone.
  @latest = await worker.run(() => Survey.of(story)) else Survey.of(story)
}
